#!/bin/sh
# Runs the example in README.md, and compares what it prints with what README.md shows.
set -e
package=$(pwd)
folder=$(mktemp -d)
trap 'rm -r "$folder"' EXIT

# Prints the lines of README.md that are fenced as some language.
fenced() {
  awk -v fence='```' -v language="$1" '$0 == fence { on = 0 } on; $0 == fence language { on = 1 }' \
    "$package/README.md"
}

cd "$folder"
cp "$package/package.stet" .
fenced stet > main.stet
stet add "$package" local/regiontree
stet run main.stet > printed
fenced text | diff - printed
