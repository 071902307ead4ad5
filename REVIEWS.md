# Reviews

## 2027-01-07, at 4434478

**Two bugs found.** This review looked where the one below didn't.

### Bug 1: two jobs get mixed in one folder if it's replaced during a run

Start a job, set its folder aside before it's done, and run a second job under the same name:

    printf 'P3 1 1 255  60 90 120\n' > a.ppm
    tmp/main a.ppm --out tmp/job --dpi 0.025 --ruling 45 --gray-replacement 0.5 &
    until [ -e tmp/job/cyan.svg ]; do sleep 0.02; done; sleep 0.1
    mv tmp/job tmp/old
    tmp/main a.ppm --out tmp/job --dpi 1 --ruling 20
    wait; grep '<title>' tmp/job/*.svg

**The right answer:** tmp/job holds one job's files, by rule 7 in NOTES.md: "The output folder never
holds plates from two different jobs." The first run either saves all five files in one folder, or
exits with 1.

**What it did,** in ten tries out of ten: both runs exited with 0, and printed nothing. tmp/job had
the second job's cyan and magenta, at 20 lines, with the first job's yellow and black, at 45. It looks
like a whole set, so it could go to press. The second job's yellow, black and preview were lost, and
tmp/old had just two plates.

Two other ways in, each seen with two 18 by 24 inch posters:

- **One run is enough.** With `--out current`, where `current` is a link to a folder, point the link
  at a finished job during the run (`ln -sfn job2 current`). The run exited with 0, and had replaced
  that job's yellow, black and preview with its own.
- **A job can be lost with no mixing.** After the same `mv`, with a second job as large as the first,
  both runs exited with 0 in two tries out of three. The first job's last three files were in neither
  folder.

The folder has to be replaced while the run is saving, which takes about a second for a poster and
about a minute for the largest jobs. When it was removed instead, or moved with nothing put in its
place, the run exited with 1, as it should.

### Bug 2, a small one: a folder whose path ends in `/.` is refused

    mkdir tmp/plates
    tmp/main a.ppm --out tmp/plates/.

**The right answer:** it saves in tmp/plates, which is the folder that the path names. `--out .`,
`--out tmp/plates/` and `--out tmp/plates/./` all work. A script gets this form from
`--out "plates/$(dirname "$image")"`, for any image in the current folder.

**What it did:** it saved nothing, and exited with 1. The message names neither the path nor `--out`:

    halftone: (an invalid path, such as one with a name that's empty, . or .., or contains a slash): the path or the operation is invalid

An earlier job in the folder is kept. If the folder wasn't there, it's made and left empty.

### For the owner to decide

- **A lower `--gray-replacement` can make dark colors lighter.** README.md says that it helps dark
  colors, and its first example uses 0.8. It does help navy, but blacks and dark browns get lighter
  before they get darker. These are the preview's average colors:

  | Image | 1 | 0.8 | 0.5 | 0 |
  |-|-|-|-|-|
  | Navy (0, 0, 128) | 70, 59, 108 | 64, 52, 106 | 48, 37, 94 | 0, 0, 67 |
  | Black (0, 0, 0) | 35, 31, 32 | 63, 56, 55 | 70, 57, 55 | 0, 0, 1 |
  | Brown (60, 30, 10) | 87, 74, 65 | 100, 80, 67 | 102, 71, 55 | 57, 22, 8 |

- **A dithered image can lose a whole ink.** The owner accepted that a cell samples one pixel, so a
  thin line can vanish. But so can an area. At 300 dpi and `--ruling 50`, a checkerboard of yellow and
  white pixels gets no yellow dots at all. Moved by one pixel, it's solid yellow. There's no warning.

### What was tried

- **The folder.** Moved, removed and relinked during a run, and while a second run waited its turn.
  1,032 ways to write its path with `.`, `..` and links: none saved in the wrong place or over its
  input. A folder, pipe, hard link, broken link or loop under a plate's name, and hidden files that
  look like the program's own. Limits on file size and open files, and three signals.
- **The defaults.** 200 random jobs gave the same five files as the program from before the dot
  limits (bd8f04e), on one core or four.
- **Films.** Ink measured in a browser, for six tints at 1, 300 and 2,400 dpi. It was within 1.5
  points, and the same on a sheet. Labels for tiny, huge, negative and halfway angles.
- **Input.** Options in other orders and forms, numbers that overflow, and names that aren't UTF-8. A
  plain image of 419 MB with a curve of 200,000 lines took under two seconds, from files or pipes.

## 2027-01-07, at d3e5e39

**No bug found.** There's one question for the owner.

### For the owner to decide

**`--max-dot` doesn't cut a solid.** The ticket says that a dot that's over the limit is cut down to
it, and makes no exception. README.md and NOTES.md do make one, and it keeps black type whole, so it
isn't counted as a bug. But it can plug the very shadows that the option is meant to keep open.

    printf 'P3 2 1 255  0 0 0  1 1 1\n' > shadow.ppm
    tmp/main shadow.ppm --out tmp/shadow --dpi 1 --ruling 1 --black-angle 0 --max-dot 85

By the ticket's words, both dots are 85%. In black.svg the first is solid (radius 0.72) and the second
is 85% (0.5278), and nothing is printed to warn of it. So a shadow whose pixels are 0 or 1 at random,
which looks flat on a monitor, comes out mottled: 977 of a square inch's 1,985 dots were solid.

### Gaps that the owner has already accepted

These are as README.md and NOTES.md describe them.

- A black line one pixel thick, at the defaults, got no dots in four of six rows that were tried.
- Navy (0, 0, 128) averages (71, 59, 109) in the preview.
- A curve in the wrong units can be accepted. With `25 13` and `50 18`, which give the gain and not
  the measured area, a 10% gray gets a 19% dot.
- A run that's killed has already removed the last job, and leaves only some of its own five files.

### What was tried

- **Dots.** The 24 given cases, and 1,000 random jobs against a new model, cell by cell. They mixed
  plain and raw images of 1 to 16 bits, odd angles, curves with flat stretches, and limits at the ends
  of their ranges.
- **Films.** A job with marks, a sheet, a curve and limits, viewed in a browser, and its preview
  redrawn from its films. Sheets that fit exactly, or miss by 0.001. At the default angles, the strips'
  tints were within a point at 13 rulings from 20 to 65, and up to 2.4 points off at 10.
- **Input.** Odd numbers and file names, repeated options and pipes. Images that are cut short, doubled
  or replaced during a run, or whose pixels look like blanks or comments. Curves with a byte-order mark,
  a heading, repeats or decimal commas.
- **The folder.** The preview as its own job's input, by name, by link and on standard input. Links in
  and to the folder, four runs at once, and kills at five moments. No input was lost, and no two jobs
  were mixed.
- **Size.** 25,000,000 cells with every option took 49 seconds and 6.7 GB of disk. 48 by 72 inches at
  600 dpi and 85 lines took 58 seconds and about 11 GB of memory. Images one pixel wide or tall took
  under a second.
