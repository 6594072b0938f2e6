#!/bin/sh
# Reads a group by @all, with more files than the program may have open, and while they roll off.
set -eu
ulimit -n 64

gens() { "$PROGRAM" catalog "$@"; }
same() { [ "$1" = "$2" ] || { echo "expected '$2', but got '$1'"; exit 1; }; }

# The files are far more than a pipe holds, so their reader has to wait for its output to be taken.
fill() {
  gens limit day "$1"
  for day in $(seq "$1"); do
    seq -f "$day %g" 3000 > today
    gens put day today > name
    cat today
  done > expected
}

# Runs a command, and rolls off all but the newest file once it has begun to print.
print_during_roll_off() {
  gens "$@" | {
    read -r line
    gens limit day 1
    gens abandon month
    ls catalog/files | wc -l > on_disk
    echo "$line"
    cat
  } | cmp - expected
}

gens init
gens define day 1
fill 100
gens start month day@all > started
print_during_roll_off read month sum day@all

fill 100
print_during_roll_off get day@all

# The next change removes what was left for the reader.
gens limit day 1
same "$(ls catalog/files | wc -l)" 1

# A month's files are all held open, so nothing has to be left.
fill 31
print_during_roll_off get day@all
same "$(cat on_disk)" 1

# Nothing is printed if even the last of many files is damaged.
fill 100
echo damage >> "catalog/files/$(sha256sum < today | cut -d ' ' -f 1)"
code=0
gens get day@all > printed || code=$?
same "$code $(wc -c < printed)" "4 0"
