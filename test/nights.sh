#!/bin/sh
# Runs four branches' nightly jobs at once on one catalog, and then recovers from a bad input.
# Each night adds that night's deposits to the branch's balance.
set -eu

gens() { "$PROGRAM" catalog "$@"; }
same() { [ "$1" = "$2" ] || { echo "expected '$2', but got '$1'"; exit 1; }; }

nights=25

# The steps take their job and label as arguments, so that a rerun can use them too.
total() {
  gens read "$1" "$2" "$3.deposits@0" | awk '{ sum += $1 } END { print sum }' |
    gens write "$1" "$2" "$3.total@+1" -
  gens seal "$1" "$2"
}

post() {
  today=$(gens read "$1" "$2" "$3.total@+1")
  before=$(gens read "$1" "$2" "$3.balance@0")
  echo $((before + today)) | gens write "$1" "$2" "$3.balance@+1" -
  gens seal "$1" "$2"
}

run_branch() {
  gens define "$1.deposits" $nights
  gens define "$1.total" 1
  gens define "$1.balance" 3
  echo 0 | gens put "$1.balance" -
  for night in $(seq $nights); do
    seq 100 | gens put "$1.deposits" -
    gens start "$1.$night" "$1.deposits@0" "$1.total@+1" "$1.balance@0" "$1.balance@+1"
    total "$1.$night" total "$1"
    post "$1.$night" post "$1"
    gens finish "$1.$night"
  done
}

gens init
pids=
for branch in north south east west; do
  run_branch $branch > $branch.log &
  pids="$pids $!"
done
for pid in $pids; do wait "$pid"; done
for branch in north south east west; do same "$(gens get $branch.balance@0)" $((nights * 5050)); done

# The last two nights are rerun, from a balance that is still within its limit.
gens mark-bad north.deposits@-1 > marked

# The plan holds that balance while it waits, even if the limit comes down.
gens limit north.balance 1
same "$(gens list | grep 'held for the plan' | cut -d ' ' -f 3)" "north.balance#$((nights - 1))v1"
gens rerun fix > started
grep '^todo ' started | while read -r _ kind step _; do
  case $kind:$step in
    supply:*) echo 50 | gens write fix "$step" "$step" - && gens seal fix "$step" ;;
    */total) total fix "$step" north ;;
    */post) post fix "$step" north ;;
  esac
done > rerun.log
gens finish fix
same "$(gens get north.balance@0)" $((nights * 5050 - 5000))
same "$(gens plan)" ""
same "$(gens list | grep held)" ""

# An older mistake can't be mended, since the balances lead back to one that was put and is gone.
gens mark-bad 'south.deposits#5' > marked
code=0
gens plan > plan || code=$?
same $code 3
same "$(grep -c '^blocked south.*/post missing south.balance#1v1$' plan)" $((nights - 4))
gens verify
