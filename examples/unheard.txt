# A host is cut off as it saves, just before a shutdown, and that copy is lost.
hosts a b c
save a monday
cut a b c
save a tuesday
shutdown            # Nobody else heard of tuesday, so the safe leaves it out.
heal
rollback a monday
powerup             # Monday boots, which abandons tuesday.

# If tuesday turns up after all, it's too late.
rollback a tuesday
restart a
