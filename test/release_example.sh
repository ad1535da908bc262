#!/bin/sh
# README.md's first example is released in a project of its own, and prints what README.md shows.
set -eu
. test/new_project.sh

first_block() {
  awk -v fence='```'"$1" 'inside && /^```/ { exit } inside; $0 == fence { inside = 1 }' \
    "$package/README.md"
}

first_block stet > src/main.stet
stet release
out/main > printed.txt
first_block text | diff - printed.txt
