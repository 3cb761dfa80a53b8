#!/bin/sh
# Runs a survey's batches at full size. They take a tenth of a second, where visiting their cells'
# corners would take over a minute. The checksum is 3 for each person and 3 for each cell.
set -e

folder=$(mktemp -d)
trap 'rm -rf "$folder"' EXIT

stet build bench/survey.stet -o "$folder/survey"
test "$(timeout 10 "$folder/survey")" = 3445728
