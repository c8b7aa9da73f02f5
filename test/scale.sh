#!/bin/sh
# Checks that large inputs finish. Each run takes a second or so, and would take a minute or more
# if a step had to go through everything that came before it.
set -eu
. "$(dirname "$0")/helpers.sh"

promptly() {
  timeout 20 "$PROGRAM" "$@" > out || { echo "too slow, or failed: $*"; exit 1; }
}

# Half of 500 hosts restart together, which puts 125,000 messages in flight.
outage 500 250 > restarts
promptly run restarts
test "$(grep -c 'BOOTED' out)" = 250

# Prints these commands, which semicolons separate, 400,000 times.
many() { yes "$1" | head -n 400000 | tr ';' '\n'; }

# However a paused network was filled, its oldest message is quick to deliver or lose.
for fill in 'restart a' 'timeout a' 'duplicate a b'; do
  for empty in 'deliver a b' 'drop a b' 'resume' 'cut a b; resume'; do
    script="$fill, then $empty"
    { printf 'hosts a b\npause\nsave a x\n'; many "$fill"; many "$empty"; } > "$script"
    promptly run "$script"
  done
done

# In a long attack, each host piles up copies for a rollback to choose from.
promptly generate --hosts 2 --steps 2000000
mv out attack
promptly run attack
test "$(grep -c '^> ' out)" = 2000003

# A thousand hosts shut down and power up, which puts a million messages in flight.
{ hosts 1000; printf 'save h1 x\nshutdown\nrollback h1 initial\npowerup\n'; } > cycle
promptly run cycle
test "$(grep -c 'BOOTED' out)" = 999
grep -q '^  h1: BOOT REFUSED' out
