#!/bin/sh
# Uses README.md's samples in a project of their own, as a caller would. The last has a claim that
# only proves if the package's claims cover its type.
set -e

package=$(pwd)
folder=$(mktemp -d)
trap 'rm -rf "$folder"' EXIT

sample() {
  awk -v wanted="$1" '/^```/ { is_inside = /stet/ && ++seen == wanted; next } is_inside' \
    "$package/README.md"
}

cd "$folder"
stet new . tool empty
stet add "$package" grids/summedarea

sample 1 > src/main.stet
test "$(stet run src/main.stet | tr '\n' ' ')" = "16 36 16 "

sample 2 > src/main.stet
test "$(stet run src/main.stet)" = "[0, 0, 3, 4, 5, -7]"

sample 3 > src/main.stet
test "$(stet run src/main.stet)" = "[0, 1, 2]"

sample 4 > src/main.stet
test "$(stet run src/main.stet)" = "1.25"
stet prove --thorough
stet test
