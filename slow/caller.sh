#!/bin/sh
# Proves a caller's claims, which rest on this package's. A caller doesn't get proofs/found/, so it
# has to find each of the proofs that it needs again, for its own cell types.
set -e
folder=$(mktemp -d)
trap 'rm -r "$folder"' EXIT
./as-caller.sh caller "$folder"
cd "$folder"
stet prove --thorough
