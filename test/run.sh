#!/bin/sh
# Tries the built program, $PROGRAM, in an empty folder.
set -eu
. "$(dirname "$0")/helpers.sh"

printf 'hosts a b c\nsave a monday\nrollback a initial\nrestart a\n' | "$PROGRAM" run > out
grep -q 'a: BOOT REFUSED' out

code=0
"$PROGRAM" run missing 2> err || code=$?
test "$code" = 2
grep -q 'no such file or folder' err

# A long attack on a small cluster reaches every verdict.
"$PROGRAM" generate --steps 100000 > long
"$PROGRAM" run long > out
for verdict in 'BOOTED' 'BOOT REFUSED' 'BOOT BLOCKED'; do grep -q "$verdict" out; done

# Of 100 hosts, 50 can restart together. If 51 do, none of them boots.
outage 100 50 | "$PROGRAM" run > out
test "$(grep -c 'BOOTED' out)" = 50
outage 100 51 | "$PROGRAM" run > out
test "$(grep -c 'BOOT BLOCKED' out)" = 51
test "$(grep -c 'BOOTED' out)" = 0

# Of 101, 51 can.
outage 101 51 | "$PROGRAM" run > out
test "$(grep -c 'BOOTED' out)" = 51
