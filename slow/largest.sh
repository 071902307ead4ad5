#!/bin/sh
# Makes the largest jobs that are allowed, which takes over a minute and 9 GB of disk. After
# `stet build`, run it from the project's top.
set -eu

folder=$(mktemp -d)
trap 'rm -r "$folder"' EXIT

# Separates a dark gray image of this width and height, with the options that follow.
separate() {
  { printf 'P6 %s %s 255\n' "$1" "$2"; head -c $(($1 * $2 * 3)) /dev/zero | tr '\0' '@'; } > "$folder/image.ppm"
  shift 2
  tmp/main "$folder/image.ppm" --out "$folder" "$@"
}

# Each pixel is one cell, so this is right at both limits.
separate 10000 2500 --dpi 85 --ruling 85 --black-angle 0
[ "$(grep -c '<circle' "$folder/black.svg")" -eq 25000000 ]
[ "$(wc -c < "$folder/preview.ppm")" -eq $((19 + 60000 * 15000 * 3)) ]

# 48 by 72 inches at 85 lines, with a dot in every cell of all four plates.
separate 14400 21600 --ruling 85 --gray-replacement 0.5
head -n 1 "$folder/cyan.svg" | grep -q 'width="48in" height="72in"'
[ "$(wc -c < "$folder/preview.ppm")" -eq $((19 + 28800 * 43200 * 3)) ]

# The limits count the image alone, so a job at both can have marks and the largest sheet too.
[ "$(separate 10000 2500 --dpi 300 --ruling 300 --black-angle 0 --marks --sheet 200x200)" \
  = 'film 200x200 in, image 33.334x8.334 in' ]
[ "$(sed -n '/id="image"/,$p' "$folder/black.svg" | grep -c '<circle')" -eq 25000000 ]

# The gray is 75% black, so every dot is cut down. This radius is a 50% dot's.
separate 10000 2500 --dpi 85 --ruling 85 --black-angle 0 --min-dot 6 --max-dot 50
[ "$(grep -c 'r="0.3989"' "$folder/black.svg")" -eq 25000000 ]
