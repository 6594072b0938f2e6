#!/bin/sh
# Switches a link to and fro between two catalogs, while commands change whichever it leads to.
set -eu

for catalog in a b; do
  "$PROGRAM" $catalog init
  "$PROGRAM" $catalog define g 3
  "$PROGRAM" $catalog define "only_$catalog" 1
  echo "precious $catalog" | "$PROGRAM" $catalog put "only_$catalog" - > name
done

ln -s a cur
(for turn in $(seq 300); do ln -sfn b cur; ln -sfn a cur; done; touch switched) &
count=0
while [ ! -e switched ] && [ $count -lt 2000 ]; do
  count=$((count + 1))
  echo $count | "$PROGRAM" cur put g - > name || test $? = 4
done
wait

for catalog in a b; do
  test "$("$PROGRAM" $catalog get "only_$catalog@0")" = "precious $catalog"
  "$PROGRAM" $catalog verify
done
