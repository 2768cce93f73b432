#!/bin/sh
# Runs the full-size loads through optimized builds. The expected answers of the first two are the
# plain tree's, from before grids were stored as pages.
set -e
for name in load unusual large_trees; do
  ./run-bench.sh "$name" 0
done
