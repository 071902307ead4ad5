#!/bin/sh
# Runs the built program, $PROGRAM, in an empty folder.
set -eu

# Runs a command that has to exit with this code, and leaves its standard error in `message`.
exits_with() {
  wanted=$1
  shift
  status=0
  "$@" 2> message || status=$?
  if [ "$status" != "$wanted" ]; then
    echo "exited with $status, and not $wanted: $*" >&2
    cat message >&2
    exit 1
  fi
}

printf 'P6 1 1 255\n\000\000\000' > black.ppm
"$PROGRAM" black.ppm --out jobs/first
grep -q '<circle' jobs/first/black.svg
for ink in cyan magenta yellow; do
  [ "$(grep -c '<circle' "jobs/first/$ink.svg")" = 0 ]
done

"$PROGRAM" --help | grep -q usage

# A refused job leaves the folder as it was.
cp -R jobs/first before
printf 'P6 2 1 255\n\377\000\000' > short.ppm
exits_with 2 "$PROGRAM" short.ppm --out jobs/first
diff -r before jobs/first

# Nor does one make a folder.
exits_with 2 "$PROGRAM" black.ppm --out new/job --dpi 1 --ruling 5001
[ ! -e new ]
exits_with 2 "$PROGRAM" black.ppm --out new/job --marks --sheet 5.999x19
[ ! -e new ]

# A job that's saved leaves just its five files.
"$PROGRAM" black.ppm --out jobs/first --gray-replacement 0
[ "$(ls -A jobs/first | tr '\n' ' ')" = 'black.svg cyan.svg magenta.svg preview.ppm yellow.svg ' ]

# A job is kept if its sizes can't be printed, and the run says so.
exits_with 1 "$PROGRAM" black.ppm --out jobs/full --dpi 1 --ruling 20 --marks > /dev/full
grep -q "the job was saved, but its sizes couldn't be printed" message
"$PROGRAM" black.ppm --out jobs/printed --dpi 1 --ruling 20 --marks > /dev/null
diff -r jobs/printed jobs/full

exits_with 1 "$PROGRAM" --help > /dev/full

# Opening a pipe to write, without waiting, fails if nobody has it open to read.
expect_no_reader() {
  exits_with 1 dd if=/dev/null of="$1" oflag=nonblock
}

# A run closes its image's pipe once it has read it, or it could swallow the next job's image. The
# curve comes through a pipe too, just to hold the run still while we look.
mkfifo image.pipe curve.pipe
"$PROGRAM" image.pipe --out jobs/piped --dot-gain curve.pipe &
run=$!
cat black.ppm > image.pipe
exec 3> curve.pipe  # This waits until the run has finished with the image, and opens the curve.
expect_no_reader image.pipe
echo '50 68' >&3
exec 3>&-  # This ends the curve, so the run goes on.
wait "$run"

# A pipe that has a plate's name is an input like any other, and isn't saved over.
mkdir jobs/pipe
mkfifo jobs/pipe/cyan.svg
cat black.ppm > jobs/pipe/cyan.svg &
exits_with 2 "$PROGRAM" jobs/pipe/cyan.svg --out jobs/pipe
grep -q 'would replace it' message
[ -p jobs/pipe/cyan.svg ]
