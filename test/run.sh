#!/bin/sh
# Runs the built program, $PROGRAM, in an empty folder.
set -eu

gens() { "$PROGRAM" catalog "$@"; }

gens init
gens define big 1

# A file that is larger than any buffer passes between two commands on one catalog.
seq 3000000 > numbers
gens put big numbers
gens get big@0 | gens put big -
gens get 'big#2' | cmp - numbers
test "$(ls catalog/files | wc -l)" = 1
test -z "$(ls catalog/incoming)"
