#!/bin/sh
# Tries the built program, $PROGRAM. It runs in an empty folder.
set -eu

for size in small medium large; do
  "$PROGRAM" grow 1 --size $size > first
  "$PROGRAM" grow 1 --size $size > second
  cmp first second
  grep -q F1 first
done
