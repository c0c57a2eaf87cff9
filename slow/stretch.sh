#!/bin/sh
# Runs test/stretch.py on the largest site, whose ties take over a minute to enter. Start it in an
# empty folder, with the built program's path in PROGRAM.
CORES=1500 TIES=6000 exec "$(dirname "$0")/../test/stretch.py"
