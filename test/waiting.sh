#!/bin/sh
# Checks that hosts that are waiting don't slow the commands that can't help them. Each script is
# timed against a twin that does the same work while nobody waits.
set -eu
. "$(dirname "$0")/helpers.sh"

# Expects the script to print the same lines as its twin, apart from the commands, and about as soon.
keeps_up() {
  start=$(date +%s)
  "$PROGRAM" run twin > twin.out
  limit=$((3 * ($(date +%s) - start) + 5))
  timeout "$limit" "$PROGRAM" run script > script.out || { echo "too slow, or failed: $1"; exit 1; }
  test "$(grep -v '^>' script.out | sort | cksum)" = "$(grep -v '^>' twin.out | sort | cksum)"
}

dark() { hosts 1000; seq -f 'save h%g monday' 1000; echo shutdown; }
restore() { seq -f 'rollback h%g monday' 501 1000; }
{ dark; echo "powerup $(names 1 500)"; restore; echo "restart $(names 501 1000)"; } > script
{ dark; restore; echo "powerup $(names 1 500)"; echo "restart $(names 501 1000)"; } > twin
keeps_up 'rollbacks after a power-up of half of the hosts'

split() { hosts 1000; seq -f "cut h%g $(names 501 1000)" 500; }
saves() { seq -f 'save h%g x' 1000; }
looks() { yes status | head -n 500; }
{ split; saves; looks; echo heal; } > script
{ split; echo pause; saves; echo resume; echo pause; looks; echo resume; echo heal; } > twin
keeps_up 'saves and statuses in a split cluster'
