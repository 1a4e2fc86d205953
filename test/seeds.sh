#!/bin/sh
# People share seeds, so each has to go on growing the mound that it does today. seeds.txt has a line
# for each pinned mound: its size, seed, par and breath, and a checksum of its map.
set -eu

# The wording round the map is left out, so that it's free to change.
describe() {
  "$PROGRAM" grow "$2" --size "$1" > mound.txt
  par=$(sed -n 's/.*Par is \([0-9]*\).*/\1/p' mound.txt)
  breath=$(sed -n 's/^The air moves \([0-9]*\).*/\1/p' mound.txt)
  map=$(awk -v RS= 'NR == 2' mound.txt | cksum | cut -d ' ' -f 1)
  echo "$1 $2 $par $breath $map"
}

pinned="$(dirname "$0")/seeds.txt"
test -s "$pinned"
while read -r size seed _; do describe "$size" "$seed"; done < "$pinned" > grown.txt
diff "$pinned" grown.txt
