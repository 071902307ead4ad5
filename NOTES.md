# Notes

## Rules that must always hold

1. Every ink value lies between zero and one.
2. Black is never more than the darkest common part of the color. Cyan, magenta and yellow each lose
   just what black takes over, and aren't scaled back up.
3. The center of each cell maps back to exactly one source pixel, and that pixel is inside the image.
4. A screen has no holes and no doubled dots, at any angle.
5. A dot of the image is at its cell's center, and is the compensated value of its ink at the pixel
   there, held to `--min-dot` and `--max-dot`. A dot that's within those limits keeps its size.
   Whatever the curve and the limits, bare paper stays bare and a solid stays solid.
6. Asking for more ink never gives a smaller dot, whatever the curve and the limits.
7. The curve and the dot limits apply to the image alone, and never to a mark or a strip. On any film,
   every dot of the image keeps its size and its place in it, and is cut at its edge.
8. The image and every mark lie whole on the film, or the job is refused. No mark touches the image.
9. The four films register: they're the same size, with the image, targets and trim marks in exactly
   the same places.
10. No job over a size limit is started, and none within the limits is refused as too large. The
    limits count the image alone.
11. A job or a curve that's refused leaves the output folder as it was, and makes no folder where
    there was none.
12. No folder ever holds plates from two different jobs, even if folders or links are moved during a
    run. A run changes just one folder, and if it exits with 0, it has saved all five files there.

## Other rules that a user would notice

### Images

- Inks are worked out from the image's values as they're stored, with no gamma or color profile.
- An image file holds one image, and anything after it but blanks and comments is refused.
- A raw image is refused if its pixels could start at either of two places. That's when it has bytes
  to spare and its first pixel looks like a blank or a comment, as after a header that ends in CR LF.

### Curves

- A curve's file is UTF-8, and its lines may end with LF, CR LF or CR.
- A curve's measurements may come in any order, are rounded to 0.01%, and are joined by straight lines
  from 0% to 100%.
- A curve is refused if it falls, has two values for one patch, or moves 0% or 100%. So is one with
  no patch above 1%, which is probably written in fractions. A flat stretch is accepted, and so is a
  press that loses ink.
- A patch that measured too light is reported only if the curve has no other fault. It's judged after
  rounding, and the lines between the patches don't count. A patch under 25% may measure 0.

### Options

- `--dpi` and `--ruling` are from 0.01 to 100,000, which keeps the grid's arithmetic in range. A cell
  may be smaller than a pixel.
- Any angles are accepted, even equal ones.
- A plain number, as a dot limit or a sheet's side, is digits, and then perhaps a point and more digits.
  So `.5`, `13.`, `+13`, `1e1` and `5%` are refused. Zeros count as decimals, which rules out a limit of
  `5.120` and a side of `8.5000`. The `x` between a sheet's sides can't be a capital.
- A fault in the image or the curve is reported before a job's size. A job that's too large is
  reported before a ruling that's too fine for `--marks`, and that before a sheet that's too small.

### Dots, marks and the preview

- A solid's outer edge is scalloped by about half a cell, since a cell that's centered off the image
  has no dot.
- An ink value and its compensated dot are each rounded to 0.01% before the limits apply. An ink that
  doesn't round to 100% is cut to `--max-dot` even if the curve gives it a 100% dot.
- A trim mark's line is centered on the edge that it continues, and a ring's 0.25 is measured to the
  middle of its line.
- Each square of a strip has a screen of its own, so rows don't line up from one square to the next.
  At a very coarse ruling a square holds too few dots to show its tint, and it's drawn all the same.
- A label gives the angle as it was typed, so 400 isn't turned into 40. A half rounds away from zero,
  and there's no `-0`. A label that would be longer than its strip is set in smaller type.
- The preview is the image's size times the smallest whole number that gives a cell at least six
  pixels across. It uses the usual screen colors of process inks.
- The sizes that are reported are exact if the dpi is a whole number, and the preview's scale is if the
  ruling is too. Otherwise rounding may settle a tie either way.

### The folder

- A run removes the five files of the folder's last job before it saves its own, so a full disk or
  Ctrl-C may leave some or all of them missing. The new files don't keep the old ones' permissions.
- A run that's killed may leave a hidden, unfinished file in the folder. The next run removes it.
- A link in the output folder may not lead out of it. A run is refused if it would read its image or
  its curve through one, or if one has the name of a file that it saves.
- When its turn comes, a run looks among the five files both for each input that it read and for what
  that input's path names now. A file that's put in the folder after that is replaced like any other.
