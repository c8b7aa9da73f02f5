# Yesterday's disk is put back while two hosts restart together.
hosts a b c d e
save a monday
save a tuesday
rollback a monday
restart a b

# With the right disk, the machine boots.
rollback a tuesday
restart a
