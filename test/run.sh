#!/bin/sh
# Tries the built program, $PROGRAM. It runs in an empty folder.
set -eu

# The solver's moves, played by hand, win and make the very same report and storyboard.
solve_and_replay() {
  "$PROGRAM" solve "$@" -o solved.svg > solved.txt
  grep -q 'at par' solved.txt
  "$PROGRAM" play "$@" $(sed -n 's/^Moves: //p' solved.txt) -o played.svg > played.txt
  cmp solved.txt played.txt
  cmp solved.svg played.svg
  python3 -c 'import sys, xml.etree.ElementTree as tree; tree.parse(sys.argv[1])' solved.svg
}

for size in small medium large; do
  for seed in 0 1 18446744073709551615; do
    solve_and_replay $seed --size $size
    for breath in 1 2 3; do solve_and_replay $seed --size $size --breath $breath; done
  done
done

# After a thousand untended days, the solver still has all of its work to do.
"$PROGRAM" solve 1 $(yes wait | head -n 2000) -o long.svg > long.txt
grep -q '1,000 over par' long.txt
test "$(grep -c 'class="panel"' long.svg)" = 2010

# Each of those days cost one.
"$PROGRAM" hint 1 $(yes wait | head -n 2000) --level 3 -o long.svg > long.txt
grep -qx 'The best win left is 1,000 over par, in 8 more turns.' long.txt
test "$(grep -c ': wait cost 1 day' long.txt)" = 1000

# Output that's lost isn't a success.
code=0
"$PROGRAM" grow 1 > /dev/full 2> reason.txt || code=$?
test $code = 101

# A picture that's sent to standard output comes before the report.
"$PROGRAM" grow 1 -o grown.svg > grown.txt
"$PROGRAM" grow 1 -o /dev/stdout | cat > both.txt
cat grown.svg grown.txt | cmp - both.txt
