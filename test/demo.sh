#!/bin/sh
# Runs the demo's test, with this package added to it as a caller would add it.
set -e
folder=$(mktemp -d)
trap 'rm -r "$folder"' EXIT
./as-caller.sh demo "$folder"
stet test "$folder"
