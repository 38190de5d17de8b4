#!/bin/sh
# Times the built renumbering on 100,000 slots at 90% load, beside a removal and an insertion. The
# program fails if a renumbering is refused, or a contact is lost or mixed up.
set -e

work=$(mktemp -d)
trap 'rm -rf "$work"' EXIT
stet build bench/renumberings.stet -o "$work/renumberings"
timeout 60 "$work/renumberings" > "$work/report"
cat "$work/report"

# The two take about the same time, so this leaves room for a busy machine.
awk '{ ns[$1] = $(NF - 1) } END { exit !(NR == 2 && ns["renumber:"] < 3 * ns["remove"]) }' \
  "$work/report"
