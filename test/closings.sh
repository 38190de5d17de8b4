#!/bin/sh
# Times the built closing on 100,000 slots at 90% load, for five mixes of fates. The program fails
# if a closing's counts or reports are wrong.
set -e

work=$(mktemp -d)
trap 'rm -rf "$work"' EXIT
stet build bench/closings.stet -o "$work/closings"
timeout 60 "$work/closings" > "$work/report"
cat "$work/report"

# The slowest takes 3 or 4 ms, so this leaves room for a slow or busy machine.
awk '$NF == "us" && $(NF - 1) < 20000 { quick++ } END { exit quick != 5 }' "$work/report"
