#!/bin/sh
# Copying or combining a short mask is quick on a million lanes, in an optimized build.
set -eu
stet build tests/callers/short_rows.stet -o tmp/short_rows
tmp/short_rows
