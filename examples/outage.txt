# Two of three hosts go down together, and rebuild from the one that's left.
hosts a b c
save a monday
restart a b

# Its answer is enough to catch a rollback, too.
rollback a initial
restart a b
