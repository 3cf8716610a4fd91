#!/bin/sh
# Skins some very tall and very wide chunks with speck limits, as an optimized build.
set -eu
folder=$(mktemp -d)
trap 'rm -rf "$folder"' EXIT

stet build bench/shapes.stet -o "$folder/shapes"
timeout 60 "$folder/shapes" || { echo "a speck limit made a skin much slower"; exit 1; }
