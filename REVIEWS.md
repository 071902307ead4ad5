# Reviews

## 2027-01-07, at d3e5e39

**No bug found.** There's one question for the owner.

### For the owner to decide

**`--max-dot` doesn't cut a solid.** The ticket says that a dot that's over the limit is cut down to
it, and makes no exception. README.md and NOTES.md do make one, and it keeps black type whole, so it
isn't counted as a bug. But it can plug the very shadows that the option is meant to keep open.

    printf 'P3 2 1 255  0 0 0  1 1 1\n' > shadow.ppm
    tmp/main shadow.ppm --out tmp/shadow --dpi 1 --ruling 1 --black-angle 0 --max-dot 85

By the ticket's words, both dots are 85%. In black.svg the first is solid (radius 0.72) and the second
is 85% (0.5278), and nothing is printed to warn of it. So a shadow whose pixels are 0 or 1 at random,
which looks flat on a monitor, comes out mottled: 977 of a square inch's 1,985 dots were solid.

### Gaps that the owner has already accepted

These are as README.md and NOTES.md describe them.

- A black line one pixel thick, at the defaults, got no dots in four of six rows that were tried.
- Navy (0, 0, 128) averages (71, 59, 109) in the preview.
- A curve in the wrong units can be accepted. With `25 13` and `50 18`, which give the gain and not
  the measured area, a 10% gray gets a 19% dot.
- A run that's killed has already removed the last job, and leaves only some of its own five files.

### What was tried

- **Dots.** The 24 given cases, and 1,000 random jobs against a new model, cell by cell. They mixed
  plain and raw images of 1 to 16 bits, odd angles, curves with flat stretches, and limits at the ends
  of their ranges.
- **Films.** A job with marks, a sheet, a curve and limits, viewed in a browser, and its preview
  redrawn from its films. Sheets that fit exactly, or miss by 0.001. At the default angles, the strips'
  tints were within a point at 13 rulings from 20 to 65, and up to 2.4 points off at 10.
- **Input.** Odd numbers and file names, repeated options and pipes. Images that are cut short, doubled
  or replaced during a run, or whose pixels look like blanks or comments. Curves with a byte-order mark,
  a heading, repeats or decimal commas.
- **The folder.** The preview as its own job's input, by name, by link and on standard input. Links in
  and to the folder, four runs at once, and kills at five moments. No input was lost, and no two jobs
  were mixed.
- **Size.** 25,000,000 cells with every option took 49 seconds and 6.7 GB of disk. 48 by 72 inches at
  600 dpi and 85 lines took 58 seconds and about 11 GB of memory. Images one pixel wide or tall took
  under a second.
