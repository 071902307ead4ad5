# Notes

## Open questions about the spec

None.

## Rules that must always hold

1. Every ink value lies between zero and one.
2. Black is never more than the darkest common part of the color, and cyan, magenta and yellow each
   lose just what black takes over.
3. The center of each cell maps back to exactly one source pixel, and that pixel is inside the image.
4. Asking for more ink never gives a smaller dot, whatever the press's dot gain and the dot limits.
5. Bare paper stays bare and a solid stays solid, whatever the press's dot gain and the dot limits.
6. A screen has no holes and no doubled dots, at any angle.
7. No folder ever holds plates from two different jobs, even if folders or links are moved during a
   run. A run changes just one folder, and if it exits with 0, it has saved all five files there.
8. A dot of the image is the compensated value of that ink at the pixel under its center, held to
   `--min-dot` and `--max-dot` unless the ink is solid. A dot of a strip is never compensated or
   limited.
9. A job or a curve that's refused leaves the output folder as it was, and makes no folder where there
   was none.
10. No job over a size limit is started, and none within the limits is refused as too large. The
    limits count the image alone.
11. `--marks` and `--sheet` never change the image. Every dot keeps its size and its place in it, and
    is still cut at its edge. No mark touches it.
12. The four films register: they're the same size, with the image, targets and trim marks in exactly
    the same places.
13. The image and every mark lie whole on the film, or the job is refused.
14. The dot limits move no dot, and change no mark, no strip and no dot that's within them. At their
    defaults they change nothing.

## Other rules that a user would notice

- Inks are worked out from the image's values as they're stored, with no gamma or color profile.
- Black comes out of the other inks by plain subtraction, and they aren't scaled back up. The default
  gray replacement is 1.
- A cell whose center is off the image has no dot, and the dots that remain are cut at the edge. So a
  solid's outer edge is scalloped by about half a cell.
- All four screens have a cell centered on the image's middle pixel. Any angles are accepted, even
  equal ones.
- `--dpi` and `--ruling` are from 0.01 to 100,000, which keeps the grid's arithmetic in range. A cell
  may be smaller than a pixel.
- The size limits and the preview's scale are exact if the dpi and the ruling are whole numbers. With
  other numbers, rounding may settle a tie either way.
- A fault in the image or the curve is reported before a job's size. A job that's too large is
  reported before a ruling that's too fine for `--marks`, and that before a sheet that's too small.
- A sheet's side is digits, and then perhaps a point and one to three more. So `13.`, `+13`, `1e1` and
  `8.5000` are refused, and so is a capital `X` between the sides.
- A dot limit is written the same way, with one or two decimals. So `.5`, `5%` and `5.120` are refused.
- An ink value and its compensated dot are each rounded to 0.01% before the limits apply. An ink is
  solid if its value rounds to 100%. A lighter one is cut to `--max-dot` even if the curve gives it a
  100% dot.
- The fit on a sheet, and the sizes that are reported, are exact if the dpi is a whole number.
  Otherwise rounding may settle a tie either way.
- A trim mark's line is centered on the edge that it continues, and a ring's 0.25 is measured to the
  middle of its line.
- Each square of a strip has a screen of its own, so rows don't line up from one square to the next.
  At a very coarse ruling a square holds too few dots to show its tint, and it's drawn all the same.
- A label gives the angle as it was typed, so 400 isn't turned into 40. A half rounds away from zero,
  and there's no `-0`. A label that would be longer than its strip is set in smaller type.
- One curve serves all four inks. Its measurements may come in any order, are rounded to 0.01%, and
  are joined by straight lines from 0% to 100%.
- A curve is refused if it falls, has two values for one patch, or moves 0% or 100%. So is one with
  no patch above 1%, which is probably written in fractions. A flat stretch is accepted.
- A curve with no other fault is refused if a patch of 25% or more measured under 5%, after rounding,
  and the smallest such patch is named. Only measured patches count, and not the lines between them.
  A smaller patch may measure 0, and a press may lose ink.
- A curve's file is UTF-8, and its lines may end with LF, CR LF or CR.
- An image file holds one image, and anything after it but blanks and comments is refused.
- A raw image is refused if its pixels could start at either of two places. That's when it has bytes
  to spare and its first pixel looks like a blank or a comment, as after a header that ends in CR LF.
- The preview is the image's size times the smallest whole number that gives a cell at least six
  pixels across. It uses the usual screen colors of process inks.
- A run removes the five files of the folder's last job before it saves its own, so a full disk or
  Ctrl-C may leave some or all of them missing. The new files don't keep the old ones' permissions.
- A run that's killed may leave a hidden, unfinished file in the folder. The next run removes it.
- A link in the output folder may not lead out of it. A run is refused if it would read its image or
  its curve through one, or if one has the name of a file that it saves.
- A run is refused with 2 if one of those five files is its image or its curve. It looks again when its
  turn comes, both for the file that it read and for what that path names now. A file that's put in the
  folder after that is replaced like any other.
