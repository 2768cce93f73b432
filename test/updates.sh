#!/bin/sh
# Updates grids of a million nodes through an optimized build. The puddles may take two seconds in
# all, and the huge box one.
set -e
folder=$(mktemp -d)
trap 'rm -r "$folder"' EXIT
./as-caller.sh bench "$folder"
stet build "$folder/updates.stet" -o "$folder/updates"
timeout 30 "$folder/updates" > "$folder/answers" 2> "$folder/times"
cat "$folder/times"
diff - "$folder/answers" <<END
the hills at depth 9: 1009721
pour puddles: 1328921
they're right: true
pour a sea: 3379761
it's right: true
the hills at depth 40: 1009969
pour puddles: 1329169
they're right: true
pour a sea: 3380009
it's right: true
change one cell of a huge box: 1
END
awk '/puddles/ && $1 < 2000 || /huge box/ && $1 < 1000 { quick++ } END { exit quick != 3 }' \
  "$folder/times"
