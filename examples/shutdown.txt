# Every host is turned off for power work, and a disk is rolled back in the dark.
hosts a b c
save a monday
save a tuesday
shutdown
rollback a monday
status
powerup             # The safe remembers tuesday, so a is refused.

# The safe is empty again, and a's peers judge its next restart.
rollback a tuesday
powerup
restart a
