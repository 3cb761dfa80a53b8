#!/bin/sh
# Runs the benchmark's three jobs at full size. The checksums are from the package before tuning.
set -e

folder=$(mktemp -d)
trap 'rm -rf "$folder"' EXIT

stet build bench/jobs.stet -o "$folder/jobs"
"$folder/jobs" image sales cube > "$folder/checksums"
diff "$folder/checksums" - <<END
image: 29311882619022
sales: 1517742672470900
cube: 101918519873235
END
