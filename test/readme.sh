#!/bin/sh
# Runs the sh blocks of README.md in one shell. Each has to print the text block that follows it.
set -eu

readme="$(dirname "$0")/../README.md"
gens() { "$PROGRAM" "$@"; }

# Prints the blocks of one language, each after the given line.
blocks() {
  awk -v fence="\`\`\`$1" -v mark="$2" '
    /^```/ { inside = ($0 == fence); if (inside) print mark; next }
    inside
  ' "$readme"
}

blocks sh 'echo ---' > examples
blocks text --- > expected
test -s expected
(. ./examples) > printed 2>&1 || { cat printed; exit 1; }
diff expected printed
