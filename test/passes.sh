#!/bin/sh
# Runs four whole passes through the built package, upright and then inverted. The digest covers
# each frame's row, position and line, and comes from the version before tuning.
set -e
mkdir -p tmp
stet build bench/passes.stet -o tmp/passes
for polarity in upright inverted; do
  received=$(tmp/passes 1 $polarity)
  echo "$received"
  [ "$received" = "126172 lines, 15137 doubtful, 78 gaps, 14805630871315952665" ]
done
