#!/bin/sh
# Saves, loads and patches grids of a million nodes through an optimized build. The field's save and
# load may take ten seconds together, and the whole run is held to that.
exec ./run-bench.sh saves 10
