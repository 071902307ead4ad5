# Halftone Screen Separator

Separates a PPM image into cyan, magenta, yellow and black halftone plates, for screen printing or a
risograph. Each plate has round dots on a grid at its own angle, sized to allow for the press's dot
gain.

## Running it

Build it with `stet build`. This makes a 3 by 2 inch card of six colors:

    printf 'P3 3 2 255  230 60 40  250 200 60  60 160 90  40 90 200  130 80 50  128 128 128' > card.ppm
    printf '25 38\n50 68\n75 88\n' > press.txt
    tmp/main card.ppm --out tmp/card --dpi 1 --ruling 20 --gray-replacement 0.8 --dot-gain press.txt

The folder gets `cyan.svg`, `magenta.svg`, `yellow.svg` and `black.svg`, which are film positives
(black dots on a clear page) at the printed size. It also gets `preview.ppm`, which shows the four
inks overprinted, with the dots spread as the press would spread them.

| Option | Default | What it sets |
|-|-|-|
| `--out`, `-o` | | The folder to save in |
| `--ruling` | 45 | Lines of dots per inch |
| `--dpi` | 300 | The image's pixels per inch, and so the printed size |
| `--cyan-angle`, `--magenta-angle`, `--yellow-angle`, `--black-angle` | 15, 75, 0, 45 | Each screen's angle, in degrees counterclockwise |
| `--gray-replacement` | 1 | The share of a color's common gray that's printed in black, from 0 to 1 |
| `--dot-gain` | no gain | A file with the press's curve |

The image may be plain (P3) or raw (P6), with up to 16 bits a sample. Each line of the curve's file
has a patch's percent coverage on the plate, and then what it measured on paper: `50 68` means that a
50% dot prints as 68%. A comma may separate the two, and `#` starts a comment.

It exits with 2 for a bad option or input, and with 1 if it couldn't save.

## What's proved

- Every ink value is from zero to one.
- Black is the chosen share of a color's darkest common part, and never more than that part. Each
  other ink is reduced by that same amount.
- Every cell that a screen gives out samples the one pixel that its center is in, and that pixel is
  inside the image.
- For any curve, compensation never decreases as the ink value rises, and leaves zero and full
  coverage unchanged. Short of a solid, it picks the smallest dot that the curve says prints dark
  enough, to 0.01%.
- A curve that's accepted never falls, and passes through each of its measurements.

## What's only tested

- That the cells lie on the rotated grid, with none missing or doubled.
- That a dot's area matches its coverage, and that the steps above are joined up rightly. A script
  compares every circle in a job's four files with a separate model.
- Reading images and curves, the straight lines between measurements, and drawing the preview.
- That a folder never holds files from two jobs, after a kill, a power cut, a failing disk or two
  runs at once.
