#!/bin/sh
# Edits cells far from a large value, and reads saves that have long values, through an optimized
# build. Loading and saving again may take two seconds, and each of the other jobs one.
exec ./run-bench.sh large_values 30 \
  "update far" 1000 \
  "fill far" 1000 \
  "set far" 1000 \
  "load and save" 2000 \
  "refuse values" 1000 \
  "share them" 1000
