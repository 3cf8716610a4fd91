#!/bin/sh
# Runs the game and the viewer at full size, as optimized builds. The checksums are those of the plain
# mesher's rectangles, from before there was a fast one. The game's first four are of its skins at
# steps 1, 2, 4 and 8, from before those were tuned. The noisy ball's are from when speck limits were
# added.
set -eu
folder=$(mktemp -d)
trap 'rm -rf "$folder"' EXIT

check() {
  stet build "bench/$1.stet" -o "$folder/$1"
  "$folder/$1" > "$folder/output"
  found=$(sed -n 's/.*checksum //p' "$folder/output" | paste -s -d ' ' -)
  [ "$found" = "$2" ] || { echo "$1 gave $found, and not $2"; exit 1; }
}

check game "3f5cd7af9af98b1b 2e45a465fb1d2c21 8f752a84bee16fe3 3ded9795c0cc4492 77e2cc33a089a786"
check viewer "0adef252639416c3 2726243e6da862a2 813681385da70594 a8f7c7dc4686da8b"
check specks "4fd0048b62ce42b4 edf122c764a56751 754b213a4bc26ed3"
