#!/bin/sh
# Runs the built program, $PROGRAM, in an empty folder.
set -eu

printf 'P6 1 1 255\n\000\000\000' > black.ppm
"$PROGRAM" black.ppm --out jobs/first
grep -q '<circle' jobs/first/black.svg
for ink in cyan magenta yellow; do
  [ "$(grep -c '<circle' "jobs/first/$ink.svg")" = 0 ]
done

"$PROGRAM" --help | grep -q usage

# A refused job leaves the folder as it was.
cp -R jobs/first before
printf 'P6 2 1 255\n\377\000\000' > short.ppm
status=0
"$PROGRAM" short.ppm --out jobs/first 2> /dev/null || status=$?
[ "$status" = 2 ]
diff -r before jobs/first

# Nor does one make a folder.
status=0
"$PROGRAM" black.ppm --out new/job --dpi 1 --ruling 5001 2> /dev/null || status=$?
[ "$status" = 2 ]
[ ! -e new ]

status=0
"$PROGRAM" black.ppm --out new/job --marks --sheet 5.999x19 2> /dev/null || status=$?
[ "$status" = 2 ]
[ ! -e new ]

# A job that's saved leaves just its five files.
"$PROGRAM" black.ppm --out jobs/first --gray-replacement 0
[ "$(ls -A jobs/first | tr '\n' ' ')" = 'black.svg cyan.svg magenta.svg preview.ppm yellow.svg ' ]

# A pipe is let go once it's read. The curve's pipe opens only after that, and dd fails with no reader.
mkfifo image curve
"$PROGRAM" image --out jobs/piped --dot-gain curve &
cat black.ppm > image
status=0
{ dd if=/dev/null of=image oflag=nonblock 2> /dev/null || status=$?; echo '50 68'; } > curve
wait $!
[ "$status" = 1 ]

# A job is kept if its sizes can't be printed, and the run says so.
status=0
"$PROGRAM" black.ppm --out jobs/full --dpi 1 --ruling 20 --marks > /dev/full 2> message || status=$?
[ "$status" = 1 ]
grep -q "the job was saved, but its sizes couldn't be printed" message
"$PROGRAM" black.ppm --out jobs/printed --dpi 1 --ruling 20 --marks > /dev/null
diff -r jobs/printed jobs/full

status=0
"$PROGRAM" --help > /dev/full 2> /dev/null || status=$?
[ "$status" = 1 ]
