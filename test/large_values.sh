#!/bin/sh
# Edits cells far from a large value through an optimized build. Each 10,000 edits may take a second.
set -e
folder=$(mktemp -d)
trap 'rm -r "$folder"' EXIT
./as-caller.sh bench "$folder"
stet build "$folder/large_values.stet" -o "$folder/large_values"
timeout 30 "$folder/large_values" > "$folder/answers" 2> "$folder/times"
cat "$folder/times"
diff - "$folder/answers" <<END
the hills: 1009721
update far from hills at [0, 0]: 93
fill far from hills at [0, 0]: 93
update far from hills at [1536, 1536]: 89
fill far from hills at [1536, 1536]: 89
set far from a long text: 165
END
awk '/far from/ && $1 < 1000 { quick++ } END { exit quick != 5 }' "$folder/times"
