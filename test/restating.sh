#!/bin/sh
# Restates days at full size. The checksum is from adding up a plain list of the cells.
set -e

folder=$(mktemp -d)
trap 'rm -rf "$folder"' EXIT

stet build bench/restating.stet -o "$folder/restating"
test "$("$folder/restating")" = 1296707749
