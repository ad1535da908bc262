#!/bin/sh
# A caller whose claims rely on each part of the package is released in a project of its own.
set -eu
. test/new_project.sh

release_caller relying.stet
out/main > printed.txt
diff - printed.txt <<'END'
is a binary: true
steps: 1
differs: true
passes: false
END
