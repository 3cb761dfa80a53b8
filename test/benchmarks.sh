#!/bin/sh
# Runs the benchmarks at full size, and checks what they print.
set -e

folder=$(mktemp -d)
trap 'rm -rf "$folder"' EXIT

# Runs a command, and fails unless it prints the first argument.
expect_output() {
  printf '%s\n' "$1" > "$folder/expected"
  shift
  "$@" > "$folder/printed"
  diff "$folder/expected" "$folder/printed"
}

for name in jobs nightly restating survey; do
  stet build "bench/$name.stet" -o "$folder/$name"
done

# These checksums are from the package before tuning.
expect_output "image: 29311882619022" "$folder/jobs" image
expect_output "sales: 1517742672470900" "$folder/jobs" sales
expect_output "cube: 101918519873235" "$folder/jobs" cube

# These are from adding up a plain list of the cells.
expect_output 7202329743 "$folder/nightly"
expect_output 1296707749 "$folder/restating"

# This is 3 for each person and 3 for each cell. The batches take a tenth of a second, where
# visiting their cells' corners would take over a minute.
expect_output 3445728 timeout 10 "$folder/survey"
