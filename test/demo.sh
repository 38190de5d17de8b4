#!/bin/sh
# Runs the built demo: 48 million operations on 100,000 slots that are kept 90% full. The demo fails
# if the table refuses an insertion or disagrees with a plain list.
set -e

work=$(mktemp -d)
trap 'rm -rf "$work"' EXIT
stet build demo/main.stet -o "$work/demo"

# It takes about two seconds, so this leaves room for a slow or busy machine.
timeout 30 "$work/demo" > "$work/report"
cat "$work/report"
grep -q '^48,000,000 operations' "$work/report"

# With random homes, the mean distance is about 4.5, and it has to be so at every hour.
awk '
  $2 == "90,000" && $3 > 4 && $3 < 5.2 && $4 < 128 { steady++ }
  END { exit steady != 25 }
' "$work/report"
