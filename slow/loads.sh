#!/bin/sh
# Runs the full-size loads through optimized builds. The expected answers are the plain tree's, from
# before grids were stored as pages.
set -e
folder=$(mktemp -d)
trap 'rm -r "$folder"' EXIT
./as-caller.sh bench "$folder"
for load in load unusual; do
  stet build "$folder/$load.stet" -o "$folder/$load"
  "$folder/$load" > "$folder/answers"
  diff "slow/$load.expected" "$folder/answers"
done
stet check "$folder/main.stet"
