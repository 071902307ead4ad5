#!/bin/sh
# Separates an 18 by 24 inch poster at 300 pixels per inch, and two very thin images.
set -eu

# Saves a raw PPM of dark gray as image.ppm.
gray_image() {
  { printf 'P6 %s %s 255\n' "$1" "$2"; head -c $(($1 * $2 * 3)) /dev/zero | tr '\0' '@'; } > image.ppm
}

gray_image 5400 7200
"$PROGRAM" image.ppm --out out

# 432 square inches at 45 lines per inch are 874,800 cells, give or take half a row on each side.
dots=$(grep -c '<circle' out/black.svg)
[ "$dots" -gt $((874800 - 1890)) ]
[ "$dots" -lt $((874800 + 1890)) ]
[ "$(wc -c < out/preview.ppm)" -eq $((17 + 5400 * 7200 * 3)) ]

# Each of these is 10,000 cells long, which is the most that's allowed.
gray_image 1000000 1
"$PROGRAM" image.ppm --out out --dpi 4500
gray_image 1 1000000
"$PROGRAM" image.ppm --out out --dpi 4500
gray_image 500 1
"$PROGRAM" image.ppm --out out --dpi 1 --ruling 20
