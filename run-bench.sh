#!/bin/sh
# Runs an optimized build of bench/NAME.stet, prints its times, and compares its answers with
# bench/NAME.expected. The whole run may take SECONDS, or any time if that's 0. Each job whose name
# begins with a JOB has to take less than that many milliseconds.
# Usage: ./run-bench.sh NAME SECONDS [JOB MILLISECONDS]...
set -e
package=$(cd "$(dirname "$0")" && pwd)
name=$1
seconds=$2
shift 2

folder=$(mktemp -d)
trap 'rm -r "$folder"' EXIT
"$package/as-caller.sh" bench "$folder"
stet build "$folder/$name.stet" -o "$folder/$name"
status=0
timeout "$seconds" "$folder/$name" > "$folder/answers" 2> "$folder/times" || status=$?
cat "$folder/times"
[ "$status" = 0 ] || { echo "$name ended with status $status"; exit 1; }
diff "$package/bench/$name.expected" "$folder/answers"

# Each line of the times has the milliseconds and then the job, as in 9 ms: "pour puddles".
while [ $# -gt 0 ]; do
  slowest=$(grep -E " ms: \"?$1" "$folder/times" | cut -d ' ' -f 1 | sort -n | tail -n 1)
  [ -n "$slowest" ] || { echo "no job is called \"$1\""; exit 1; }
  [ "$slowest" -lt "$2" ] || { echo "\"$1\" took $slowest ms, and its limit is $2"; exit 1; }
  shift 2
done
