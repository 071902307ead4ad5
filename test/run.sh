#!/bin/sh
# Runs the built program, $PROGRAM, in an empty folder.
set -eu

printf 'P6 1 1 255\n\000\000\000' > black.ppm
"$PROGRAM" black.ppm --out jobs/first
grep -q '<circle' jobs/first/black.svg
for ink in cyan magenta yellow; do
  [ "$(grep -c '<circle' "jobs/first/$ink.svg")" = 0 ]
done

"$PROGRAM" --help | grep -q usage
