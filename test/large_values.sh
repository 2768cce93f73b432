#!/bin/sh
# Edits cells far from a large value, and reads saves that have long values, through an optimized
# build. Loading and saving again may take two seconds, and each of the other jobs one.
set -e
folder=$(mktemp -d)
trap 'rm -r "$folder"' EXIT
./as-caller.sh bench "$folder"
stet build "$folder/large_values.stet" -o "$folder/large_values"
timeout 30 "$folder/large_values" > "$folder/answers" 2> "$folder/times"
cat "$folder/times"
diff - "$folder/answers" <<END
the hills: 1009721
update far from hills at [0, 0]: 93
fill far from hills at [0, 0]: 93
update far from hills at [1536, 1536]: 89
fill far from hills at [1536, 1536]: 89
set far from a long text: 165
the saves' sizes: 875828 and 1833830
load and save values of 1,000 bytes: 1
refuse values of 480,000 bytes: 1
share them, with a test that reads one byte: 873813
END
awk '$1 < (/load and save/ ? 2000 : 1000) { quick++ } END { exit quick != 8 }' "$folder/times"
