#!/bin/sh
# Tries the built program, $PROGRAM, in an empty folder.
set -eu

printf 'hosts a b c\nsave a monday\nrollback a initial\nrestart a\n' | "$PROGRAM" run > out
grep -q 'a: BOOT REFUSED' out

code=0
"$PROGRAM" run missing 2> err || code=$?
test "$code" = 2
grep -q 'no such file or folder' err
