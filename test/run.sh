#!/bin/sh
# Runs the built program, $PROGRAM, in an empty folder.
set -eu

gens() { "$PROGRAM" catalog "$@"; }

gens init
gens define big 1

# A file that is larger than any buffer passes between two commands on one catalog.
seq 3000000 > numbers
gens put big numbers
gens get big@0 | gens put big -
gens get 'big#2' | cmp - numbers
test "$(ls catalog/files | wc -l)" = 1
test -z "$(ls catalog/incoming)"

# It can be restored after it has rolled off, unless even its last byte is missing.
echo small | gens put big -
code=0
head -c -1 numbers | gens restore 'big#1' - || code=$?
test $code = 1
gens restore 'big#1' numbers
gens get 'big#1' | gens restore 'big#2' -
gens release 'big#1'
gens get 'big#2' | cmp - numbers
test -z "$(ls catalog/incoming)"
