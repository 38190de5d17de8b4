#!/bin/sh
# Runs the built trackers that choose contacts by their places in a visit or among a closing's
# reports. The program fails if a call is refused, or a table ends up crowded.
set -e

work=$(mktemp -d)
trap 'rm -rf "$work"' EXIT
stet build checks/choices.stet -o "$work/choices"

# It takes about twenty seconds, so this leaves room for a slow or busy machine.
timeout 240 "$work/choices"
