# The attacker keeps a save that no peer heard of, to pass it off later as a newer one.
hosts a b c d
cut a b c d
save a abandoned
stop a
heal
rollback a initial  # This may boot, since nothing newer was confirmed.
restart a
save a monday       # The boot skipped the abandoned copy's counter.
rollback a abandoned
restart a
