# Why a save takes two rounds: a peer can forget a counter just after it has agreed to hold it.
hosts a b c d
pause
save a monday
deliver a b
deliver b a

# b restarts, and rebuilds from two peers that haven't heard of the save yet.
restart b
deliver b c
deliver c b
deliver b d
deliver d b

# c makes a quorum with b. If that confirmed the save, b and d could approve a rollback.
deliver a c
deliver c a
drop a d

# The second round finds that b has forgotten, so a starts over.
deliver a b
deliver b a 3       # b's own two requests are ahead of its reply.
resume

rollback a initial
cut a c
restart a
