# A boot abandons a save that only one peer heard of, though it never hears from that peer.
hosts a b c d
cut a c d
save a unconfirmed  # Only b hears of it.
stop a
heal
cut a b
rollback a initial
restart a
heal
restart a           # b's counter doesn't count against the copy that booted.

# The machine can't be sent back to the history that it left.
rollback a unconfirmed
restart a
