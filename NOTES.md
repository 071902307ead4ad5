# Notes

## Open questions about the spec

- **What happens to a cell that hangs over the page's edge?** The spec says that every cell's center
  maps to a pixel inside the image. So a cell whose center is off the image has no dot, and the dots
  that remain are cut at the edge. This leaves a solid's outer edge scalloped by up to half a cell.
  The other reading would give such a cell the nearest pixel.
- **Should the other inks be scaled back up once black is taken out?** The spec says that they are
  "reduced by the same amount", so it's a plain subtraction. Inks overlap on paper, so dark colors
  print lighter than the image when black and the other inks share them.

## Rules that must always hold

1. Every ink value lies between zero and one.
2. Black is never more than the darkest common part of the color, and cyan, magenta and yellow each
   lose just what black takes over.
3. The center of each cell maps back to exactly one source pixel, and that pixel is inside the image.
4. Asking for more ink never gives a smaller dot, whatever the press's dot gain.
5. Bare paper stays bare and a solid stays solid, whatever the press's dot gain.
6. A screen has no holes and no doubled dots, at any angle.
7. The output folder never holds plates from two different jobs.
