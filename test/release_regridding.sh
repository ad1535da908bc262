#!/bin/sh
# A caller that saves, runs, surveys and assesses a regridding is released in a project of its own.
set -eu
. test/new_project.sh

release_caller regridding.stet
out/main > printed.txt
diff - printed.txt <<'END'
mass on one machine: 1000
lanes  steps  lanes used  ending
    1  8,003      100.0%  halted
    4  2,003      100.0%  halted
The results are the same at each of these lengths.
lanes  steps  lanes used  ending
    1  8,003      100.0%  halted
    4  2,003      100.0%  halted
The results are within tolerance at each of these lengths.
END
