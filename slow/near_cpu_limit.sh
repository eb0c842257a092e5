#!/bin/sh
# Runs test/largest.py on three servers at once, with enough requests near 250 ms of CPU time that
# several cross it in their last few milliseconds. It takes about 5 minutes, after `stet build`.
top=$(cd "$(dirname "$0")/.." && pwd)
folder=$(mktemp -d)
trap 'rm -r "$folder"' EXIT

runs=
for port in 18091 18092 18093; do
  DATA=$folder/$port PROGRAM=$top/tmp/main PORT=$port URL=http://127.0.0.1:$port ROUNDS=300 \
    python3 "$top/test/largest.py" >/dev/null &
  runs="$runs $!"
done

status=0
for run in $runs; do wait "$run" || status=1; done
exit $status
