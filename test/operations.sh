#!/bin/sh
# Runs the built benchmark of lookups, insertions, removals and visits at full size, and then on a
# tiny table, a small one and scattered numbers. The checksums come from a plainer table, which
# stored whole numbers and had another hash.
set -e

work=$(mktemp -d)
trap 'rm -rf "$work"' EXIT
stet build bench/operations.stet -o "$work/operations"

check() {
  expected=$1
  shift
  timeout 60 "$work/operations" "$@" > "$work/report"
  cat "$work/report"
  grep -qx "checksum $expected" "$work/report"
}

check fe703796976cd8b6
check 000001f74a3d6f3c 10 10000 1
check f1364dafcba40c00 5000 200 1024
check 72aa7336fecb73f0 65536 20 2654435769
