# What the scripts in this folder share. It has no #! line, so it isn't run as one of them.

# Prints the names of the hosts from number $1 to number $2, as in "h3 h4 h5".
names() { seq -f 'h%g' -s ' ' "$1" "$2"; }

# Prints the first line of a script for $1 hosts.
hosts() { echo "hosts $(names 1 "$1")"; }

# Prints a script in which $2 of $1 hosts restart together.
outage() { hosts "$1"; echo "restart $(names 1 "$2")"; }
