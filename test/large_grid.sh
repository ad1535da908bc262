#!/bin/sh
# A survey of a large read-only grid fits in 500 MB, in an optimized build.
set -eu
stet build tests/callers/large_grid.stet -o tmp/large_grid
tmp/large_grid
