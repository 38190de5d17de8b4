#!/bin/sh
# Uses the package from a program of its own. The README's tracker has to print what the README
# shows, and each misuse of a closing has to be refused.
set -e

package=$PWD
work=$(mktemp -d)
trap 'rm -rf "$work"' EXIT
cd "$work"
cp "$package/package.stet" .
stet add "$package" harbour/radar

# Prints the block in this language from the README's section on the tracker.
shown() {
  sed -n "/^## A tracker's loop/,/^## /p" "$package/README.md" |
    sed -n "/^\`\`\`$1\$/,/^\`\`\`\$/p" | sed '1d;$d'
}

shown stet > main.stet
stet run main.stet > printed
shown text | diff - printed

refuses() {
  cat > main.stet <<END
import harbour/radar { Table }
data Stop {}
fn main() {
  var table = Table(10)
  _ = table.close_sweep($2)
}
END
  if stet run main.stet > said 2>&1 || ! grep -q "$1" said; then
    echo "close_sweep($2) should have been refused with: $1"
    cat said
    exit 1
  fi
}

refuses 'clause of `SweepMs`' '0, 2, (_, _, _) => {}'
refuses 'clause of `SweepMs`' '60_001, 2, (_, _, _) => {}'
refuses 'clause of `Allowance`' '1, -1, (_, _, _) => {}'
refuses 'clause of `Allowance`' '1, 101, (_, _, _) => {}'
refuses 'stopped: Where at main.stet:5' 'Env.args().size, 2, (_, _, _) => {}'
refuses 'stopped: Where at main.stet:5' '1, 101 + Env.args().size, (_, _, _) => {}'
refuses undeclared-error '1, 2, (_, _, _) => fail Stop {}'
refuses edit-overlap '1, 2, (number, _, _) => _ = table.remove(number)'
