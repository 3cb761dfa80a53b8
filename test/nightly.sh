#!/bin/sh
# Runs the nightly move at full size. The checksum is from adding up a plain list of its cells.
set -e

folder=$(mktemp -d)
trap 'rm -rf "$folder"' EXIT

stet build bench/nightly.stet -o "$folder/nightly"
test "$("$folder/nightly")" = 7202329743
