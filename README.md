# Halftone Screen Separator

This command turns a color image into the four halftone plates that a screen printer or a risograph
studio needs, one each for cyan, magenta, yellow and black. Each plate has round dots on a grid at its
own angle, so that the inks don't form moiré patterns. The dots are sized to allow for dot gain, which
is how far a press spreads them.

The rules for how much ink a pixel gets, where each dot goes and which jobs fit are
[proved](#whats-proved). Reading the inputs and writing the files are [only tested](#whats-only-tested).

## Making your first plates

Run these from the project's top. They build the program, write a 3 by 2 pixel image and a press's
curve, and separate the image as a 3 by 2 inch card of six colors, at 20 lines of dots per inch.

    stet build
    printf 'P3 3 2 255  230 60 40  250 200 60  60 160 90  40 90 200  130 80 50  128 128 128' > tmp/card.ppm
    printf '25 38\n50 68\n75 88\n' > tmp/press.txt
    tmp/main tmp/card.ppm --out tmp/card --dpi 1 --ruling 20 --dot-gain tmp/press.txt

The last command prints nothing, and saves five files in tmp/card. `cyan.svg`, `magenta.svg`,
`yellow.svg` and `black.svg` are the plates, as black dots on clear film at the printed size.
`preview.ppm` shows the four inks overprinted, with the dots spread as the press would spread them.

## Options

Only the image and `--out` are required.

| Option | Default | What it sets |
|-|-|-|
| `--out`, `-o` | | The folder to save in |
| `--ruling` | 45 | Lines of dots per inch |
| `--dpi` | 300 | The image's pixels per inch, and so the printed size |
| `--cyan-angle`, `--magenta-angle`, `--yellow-angle`, `--black-angle` | 15, 75, 0, 45 | Each screen's angle, in degrees counterclockwise |
| `--gray-replacement` | 1 | The share of a color's common gray that's printed in black, from 0 to 1 |
| `--dot-gain` | no gain | A file with the press's curve |
| `--min-dot` | 0 | The smallest dot on a plate, in percent, from 0 to 50 |
| `--max-dot` | 100 | The largest dot short of a solid, in percent, from 50 to 100 |
| `--marks` | off | Adds targets, trim marks, a strip of tints and a label to each film |
| `--sheet` | none | Centers each film on a sheet of this size in inches, like `13x19` |

## Images

The image is a PPM, either plain (P3) or raw (P6), with up to 16 bits a sample.

### Thin lines and dithered images

A plate's grid is made of square cells, and a cell's dot is sized from just the pixel at its center. So
**thin lines and dithered or already screened areas can vanish or fill in,** with no warning. Blur such
an image to about a cell's width first. In pixels that's the dpi divided by the ruling, or 6 at 300 dpi
and 50 lines.

### Dark colors

**Dark colors such as navy print lighter than the image,** because the black dots overlap the other
inks that they replace. A lower `--gray-replacement` darkens navy, but blacks and browns get lighter
before they get darker. At four values of that option, the preview's average colors are about these:

| Image | 1 | 0.8 | 0.5 | 0 |
|-|-|-|-|-|
| Navy 0,0,128 | 71,60,110 | 65,53,107 | 49,38,96 | 1,1,66 |
| Black 0,0,0 | 36,32,33 | 65,58,58 | 71,58,55 | 1,1,0 |
| Brown 60,30,10 | 89,76,67 | 102,82,69 | 103,72,55 | 58,23,6 |

Any value under 1, to four decimals, also takes the solid black off black type.

### Size limits

A job is refused as too large if either side is over 10,000 cells, or the two multiplied are over
25,000,000. A side's length in cells is its pixels, times the ruling, divided by the dpi, unrounded
and whatever the angles. A job right at a limit is made, and so is 48 by 72 inches at 85 lines.

## Dot-gain curves

Each line of the curve's file has a patch's percent coverage on the plate, and then what it measured
on paper: `50 68` means that a 50% dot prints as 68%. A comma may separate the two, and `#` starts a
comment.

Write both columns in percent. A curve is refused if a patch of 25% or more measured under 5%, which
usually means that it's in fractions or densities. Not every curve in the wrong units can be spotted:
`10 0.19` with `20 0.33` is accepted, and prints far too dark.

To measure your own press, see [Making a curve from the strip](#making-a-curve-from-the-strip).

## Dot limits

The smallest dots can wash out of a stencil, and the largest can run together. These two options keep
all four inks to the sizes that a mesh can hold:

    tmp/main tmp/card.ppm --out tmp/card --dpi 1 --ruling 20 --min-dot 6 --max-dot 85

Each is a dot's percent coverage on the plate, as a plain number with at most two decimals. A dot
that's under half of `--min-dot` is left out, and any other that's under it is raised to it. A dot
that's over `--max-dot` is cut down to it. The limits apply after compensation, so 6 and 85 give:

| Ink value | 2 | 3 | 7 | 50 | 97 | 100 |
|-|-|-|-|-|-|-|
| No curve | none | 6 | 7 | 50 | 85 | solid |
| The curve `25 50` | none | none | 6 | 25 | 85 | solid |

**A solid is never cut down,** so black type and flat colors stay whole. Where a photograph's shadows
reach 100% ink, they step from `--max-dot` straight to solid.

The preview shows the limited dots. The marks and strips aren't limited, so any job's strip shows
which sizes the mesh holds.

## Marks and sheets

`--marks` adds what you need to line up, trim and measure a print, and `--sheet` sets the film's size.
They work alone or together, and neither changes the image or the preview.

    tmp/main tmp/card.ppm --out tmp/card --dpi 1 --ruling 20 --marks
    tmp/main tmp/card.ppm --out tmp/card --dpi 1 --ruling 20 --marks --sheet 8.5x11

With either option, a run prints its sizes once the job is saved. The first of these prints
`film 6x4 in, image 3x2 in`, and the second `film 8.5x11 in, image 3x2 in`. Those sizes are rounded up
to 0.001, and the films aren't.

`--marks` adds an inch on every side, and widens the film to 6 inches if it's narrower. It needs a
`--ruling` of 300 or less. Every film gets these, even if its plate has no dots:

| Mark | Inches out from the image | Where |
|-|-|-|
| Two trim marks | 0.1 to 0.3 | At each corner |
| A registration target, 0.4 across | 0.55 to its center | At the middle of each side |
| A label, like `cyan 45 lpi 22.5 deg` | 0.35 to 0.5 | Between the strip and the image |
| A strip of eight tints | 0.55 to 0.8 | Cyan above left, magenta above right, yellow below left, black below right |

A target is a cross in a ring that's 0.25 across, and every line is 0.015 wide. A strip and its label
run from 0.5 to 2.5 inches to one side of the film's center.

`--sheet 13x19` makes each film 13 inches wide and 19 tall, with the image and any marks in the
center. Each side is a plain number from 1 to 200, with at most three decimals. Nothing is scaled or
turned, so a job that doesn't fit is refused as too small, with the size that it needs. An exact fit
is made. The limits on a job's size count the image alone.

### Making a curve from the strip

A strip's squares are 5, 10, 25, 50, 75, 90, 95 and 100%, from left to right. They have the plate's
ruling and angle and are never compensated, so any job's strip will do, with or without `--dot-gain`.

1. Print a job with `--marks`, using the ruling, screen, ink and paper that the curve is for.
2. Choose one ink's strip, since one curve serves all four. Measure each square's dot area in
   percent, with bare paper as 0 and the last square as 100.
3. Write a line for each square, with its tint and then what it measured:

       5 9
       10 17
       25 38
       50 68
       75 88
       90 96
       95 98
       100 100

4. Pass that file as `--dot-gain` from then on.

## The output folder

A job replaces the five files of the folder's last job, and leaves any others alone. A run is refused
if one of those five is its image or its curve.

Runs in one folder take turns, and each keeps to that folder. If the folder is moved, or `--out` comes
to lead somewhere else, a run that has begun saving **still saves all five files in that same folder,**
and exits with 0. A run that's still waiting its turn changes nothing, and exits with 1. So does one
that finds, when its turn comes, that its image or its curve has become one of the five files.

## Exit codes

A run exits with 0 once its job is saved, with 2 if it's refused for a bad option or input, and with 1
if it couldn't save or print. If a job is saved but its sizes can't be printed, as with standard output
on a full disk or a closed pipe, it keeps the five files, says so on standard error and exits with 1.

## What's proved

`stet prove` shows that these hold for every input.

**Inks and dot gain**

- Every ink value is from zero to one.
- Black is the chosen share of a color's darkest common part, and never more than that part. Each
  other ink is reduced by that same amount.
- For any curve, compensation never decreases as the ink value rises, and leaves zero and full
  coverage unchanged. Short of a solid, it picks the smallest dot that the curve says prints dark
  enough, to 0.01%.
- A curve that's accepted never falls, and passes through each of its measurements.
- No curve is accepted in which a patch of 25% or more measured under 5%. A curve is refused for that
  only if it has such a patch, and the smallest one is named.

**Dot limits,** for any limits and any curve

- Bare paper stays bare. An ink value that rounds to 100% stays solid, even with `--max-dot`.
- Every other dot keeps to the limits, after compensation. One that's under half of `--min-dot` is
  left out, any other that's under it is raised to it, and one that's over `--max-dot` is cut down to
  it. One that's within the limits keeps its size.
- Asking for more ink never gives a smaller dot.
- With limits of 0 and 100, every dot is just its compensated value.

**Screens,** at every size, ruling and angle that the tool accepts, and allowing for rounding

- A screen uses each cell whose center is on the image exactly once, and uses no other cell.
- Each cell samples the one pixel that its center is in, and that pixel is inside the image.
- Cells are evenly spread. No two centers are closer than 0.99 of a cell's width, and every point of
  the image is within 0.715 of a cell's width from a center. Near an edge, that center may be off the
  image, and so have no dot.

**Plates,** within the image

- A dot's coverage is the compensated value of the plate's ink at the pixel under its center, held
  to the dot limits. Every cell where that's above zero has one dot, and there are no other dots.
- A cell that's centered on a white pixel has no dot. One on a black pixel gets solid black alone
  when all gray is replaced, and solid cyan, magenta and yellow alone when none is. A pixel that's
  under no center isn't printed, so a line that's thinner than a cell can vanish.
- A job has one plate for each ink, made from the image and the curve that were read, with the given
  dpi, ruling, gray replacement and dot limits, and that ink's angle.
- When a plate is drawn, its dots are worked out for the whole image, with no part skipped or repeated.

**Size**

- No job over a limit is started, and none within the limits is refused as too large. That's exact if
  the dpi and the ruling are whole numbers, and otherwise to a part in a trillion.
- Every job within the limits has a preview that's small enough for the PPM format.

**Marks and sheets**

- A sheet is refused as too small if the image and any marks' margin don't fit on it, and never
  otherwise. That's exact if the dpi is a whole number.
- `--marks` refuses a ruling over 300, and no other.
- A film's layout is the size of the sheet. With `--marks` alone, it's the image and its margin, at
  least 6 inches wide. The image keeps its printed size, and all four plates get the same layout.
- The image fits on the film, to a billionth of an inch. The places for the targets, the trim marks,
  the squares and the label are whole on the film, and clear of the image.

**The folder**

- Nothing in it changes until the image and the curve have been read and accepted. A run that exits
  with 2 has changed no file and made no folder.
- No file is saved until the last job's have been removed.
- A run opens one folder, and removes and saves files only through it. A job that exits with 0 has
  saved its four plates and its preview there.

These proofs start once the options, the image and the curve have been read. They stop at each dot's
center and coverage, and at each mark's place, so **what's in the saved files is only tested.** They
don't say that a run ends, or that it has enough memory or disk.

## What's checked as it runs

The proofs about screens need the direction of a screen's rows to have a length of 1, and to be within
about 45 degrees of level. It comes from a sine and a cosine, so it's checked as each screen is made.

## What's only tested

Tests check these on examples, and no proof covers them.

**Reading**

- Good options, images and curves are accepted and read correctly, and bad ones are refused.
- The defaults are the ones under "Options". The default angles are 30 degrees apart, or 15 for yellow.
- A curve is straight between its measurements.

**Plates**

- A screen's rows run at the angle that was asked for, and it has a cell on the image's middle pixel.
- A dot's area matches its coverage, and each step up in coverage gives a larger dot.
- Each plate goes in the file that's named for its ink.
- Each dot is written as a circle of the right size in the right place. A script compares every circle
  of seven jobs with a separate model. One is an 18 by 24 inch poster with the default options.

**Films and the preview**

- The image is centered on its film, keeps the same dots, and is cut at its edge. The marks are where
  they should be, and register. Each square is filled to its edges with dots that are neither
  compensated nor limited. A script measures jobs of many sizes against a separate model.
- A label has the right words, and fits its place. That supposes an ordinary monospace font, which the
  program that opens the SVG supplies.
- The sizes that are printed are right. A run that can't print them keeps its job, and exits with 1.
- The preview has the right scale, and shows the plates overprinted.

**The folder**

- An input is never saved over, even if folders or links are moved, and the folder's other files are
  left alone.
- A folder's five files are never from two jobs, even after a kill, a power cut, a failing disk or two
  runs at once.
- A run keeps to its open folder when folders or links are moved, and gives up if that happens before
  its turn.

## Finding your way in the code

Each module in src/ imports only those that come before it in this table.

| Modules | What they do |
|-|-|
| `plain_number`, `per_inch`, `sheet`, `inks`, `coverage`, `ppm` | They define numbers, colors and images, and read them. |
| `dot_gain`, `curve_file`, `dot_limits`, `dot_size` | They turn an ink value into a dot's size. |
| `screen`, `job`, `job_size`, `plate` | They lay a grid over the image, and put a dot in each cell. |
| `film`, `marks`, `tints`, `label` | They lay out a film and its marks. |
| `dots_svg`, `marks_svg`, `svg`, `preview` | They draw the five files. |
| `failure`, `file_names`, `options`, `inputs`, `prepare`, `output`, `main` | They run the command. |

In the code, the *image* is the area that the picture prints on, and the *film* is the whole of what a
plate is drawn on. A *band* is some rows of the image, and a *strip* is the eight tints.

A module's tests are beside it, and the tests of the whole command are in src/command/, with a file for
each subject. The scripts in test/ run the built program, and slow/largest.sh makes the largest jobs.
`stet test --scripts` runs all but that last one. NOTES.md has the rules that a change has to keep.
