#!/bin/sh
# Updates grids of a million nodes through an optimized build. The puddles may take two seconds in
# all, and the huge box one.
exec ./run-bench.sh updates 30 "pour puddles" 2000 "change one cell of a huge box" 1000
