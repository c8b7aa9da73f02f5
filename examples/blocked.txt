# The attacker hides the peers that know of a save, hoping that silence will count as zero.
hosts a b c d e
cut a e
save a monday       # e never hears of it.
heal
cut a c d
cut b c d
rollback a initial
restart a b         # b forgets it, so only e can answer.
heal
status
