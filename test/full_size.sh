#!/bin/sh
# Builds the benchmark first, since unoptimized code runs the vector search a lane at a time.
set -e
mkdir -p tmp
stet build bench/full_size.stet -o tmp/full_size
tmp/full_size
