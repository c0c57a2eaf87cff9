#!/bin/sh
# Runs the built program, $PROGRAM, on a real disk. It starts in an empty folder.
set -eu

printf 'offset,density\n0,1.1\n4,1.3\n8,1.5\n' > a1.csv

"$PROGRAM" site init
"$PROGRAM" site seal A1 a1.csv --hole A --top 0 --length 9
cmp a1.csv "site/$("$PROGRAM" site cores | tail -n 1 | cut -d , -f 6)"
