#!/bin/sh
# Copies bench/, caller/ or demo/ to another folder, and adds this package to the copy as a caller would.
# Usage: ./as-caller.sh bench tmp/bench
set -e
package=$(cd "$(dirname "$0")" && pwd)
mkdir -p "$2"
cp "$package/$1"/* "$2"
cd "$2"
rm -rf deps
stet add "$package" local/regiontree
