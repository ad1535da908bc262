#!/bin/sh
# Each of README.md's examples is released in a caller's project, and prints what README.md shows.
set -eu
. test/new_project.sh

# Prints README.md's block of some language that has this number, counting from 1.
block() {
  awk -v fence='```'"$1" -v wanted="$2" \
    'inside && /^```/ { exit } inside; $0 == fence && ++seen == wanted { inside = 1 }' \
    "$package/README.md"
}

# With `set -e`, this fails if there are none.
examples=$(grep -c '^```stet' "$package/README.md")
test "$(grep -c '^```text' "$package/README.md")" -eq "$examples"

for number in $(seq "$examples"); do
  block stet "$number" > src/main.stet
  stet release
  out/main > printed.txt
  block text "$number" | diff - printed.txt
done
