#!/bin/sh
# People share seeds, so each has to go on growing the mound that it does today. seeds.txt has a line
# for each pinned mound: its size, seed, par and breath, and a checksum of its map.
set -eu

# The wording round the map is left out, so that it's free to change.
map_checksum() { awk -v RS= 'NR == 2' mound.txt | cksum | cut -d ' ' -f 1; }

describe() {
  "$PROGRAM" grow "$2" --size "$1" > mound.txt
  par=$(sed -n 's/.*Par is \([0-9]*\).*/\1/p' mound.txt)
  breath=$(sed -n 's/^The air moves \([0-9]*\).*/\1/p' mound.txt)
  echo "$1 $2 $par $breath $(map_checksum)"
}

pinned="$(dirname "$0")/seeds.txt"
test -s "$pinned"
while read -r size seed _; do describe "$size" "$seed"; done < "$pinned" > grown.txt
diff "$pinned" grown.txt

# Every breath has that same map, unless it's refused. The mound's own changes nothing at all.
while read -r size seed _ own map; do
  "$PROGRAM" solve "$seed" --size "$size" -o without.svg > without.txt
  "$PROGRAM" solve "$seed" --size "$size" --breath "$own" -o with.svg > with.txt
  cmp without.txt with.txt
  cmp without.svg with.svg
  for breath in 1 2 3; do
    if "$PROGRAM" grow "$seed" --size "$size" --breath $breath > mound.txt 2> reason.txt; then
      test "$(map_checksum)" = "$map"
    else
      test $? = 2
      grep -q "can't be won at a breath of $breath" reason.txt
    fi
  done
done < "$pinned"
