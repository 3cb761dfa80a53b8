#!/bin/sh
# Runs the benchmark's jobs at full size. The checksums are from the package before tuning, apart
# from the nightly move's, which is from adding up a plain list of its cells.
set -e

folder=$(mktemp -d)
trap 'rm -rf "$folder"' EXIT

stet build bench/jobs.stet -o "$folder/jobs"
"$folder/jobs" image sales nights cube > "$folder/checksums"
diff "$folder/checksums" - <<END
image: 29311882619022
sales: 1517742672470900
nights: 7202329743
cube: 101918519873235
END
