#!/bin/sh
# Keeps a running balance for a month, and finds a feed bad ten nights late. The plan is unblocked
# from an archive, once by each form of `missing`.
set -eu

gens() { "$PROGRAM" "$catalog" "$@"; }
same() { [ "$1" = "$2" ] || { echo "expected '$2', but got '$1'"; exit 1; }; }

post() {
  today=$(gens read "$1" "$2" feed@0)
  before=$(gens read "$1" "$2" bal@0)
  echo $((before + today)) | gens write "$1" "$2" bal@+1 -
  gens seal "$1" "$2"
}

archive() { gens get "$1" > "archive/$1"; }

recover() {
  gens missing "$@" > wanted
  while read -r file; do same "$(gens restore "$file" "archive/$file")" "$file"; done < wanted
  same "$(gens missing)$(gens missing --sources)" ""

  gens rerun fix > started
  grep '^todo ' started | while read -r _ kind step _; do
    case $kind in
      supply) echo 1000 | gens write fix "$step" "$step" - && gens seal fix "$step" ;;
      *) post fix "$step" ;;
    esac
  done > rerun.log
  gens finish fix
  same "$(gens get bal@0)" $((465 - 20 + 1000))
  same "$(gens plan)" ""

  while read -r file; do same "$(gens release "$file")" "$file"; done < wanted
  same "$(gens list | grep -c bytes)" 12
  same "$(ls "$catalog/files" | wc -l)" 12
  gens verify
}

catalog=nearest
mkdir archive
gens init
gens define feed 11
gens define bal 1
archive "$(echo 0 | gens put bal -)"
for night in $(seq 30); do
  archive "$(echo "$night" | gens put feed -)"
  gens start "n$night" feed@0 bal@0 bal@+1 > started
  archive "$(post "n$night" post)"
  gens finish "n$night"
done

gens mark-bad feed@-10 > marked
same "$(grep -c '^blocked ' marked)" 11
cp -R nearest sources

recover
same "$(cat wanted)" 'bal#20v1'

catalog=sources
recover --sources
same "$(cat wanted)" "$(echo 'bal#1v1'; seq -f 'feed#%gv1' 19)"
