#!/bin/sh
# Runs test/steer.py on the largest site, whose ties and marks take over a minute to enter. Start it
# in an empty folder, with the built program's path in PROGRAM.
CORES=1500 TIES=6000 MARKS=5000 exec "$(dirname "$0")/../test/steer.py"
