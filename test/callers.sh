#!/bin/sh
# Uses the package from a program of its own. The README's tracker has to print what the README
# shows, and each misuse of a closing or of a capacity has to be refused.
set -e

package=$PWD
work=$(mktemp -d)
trap 'rm -rf "$work"' EXIT
cd "$work"
cp "$package/package.stet" .
stet add "$package" harbour/radar

# Prints the block in this language from the README's section on the tracker.
shown() {
  sed -n "/^## A tracker's loop/,/^## /p" "$package/README.md" |
    sed -n "/^\`\`\`$1\$/,/^\`\`\`\$/p" | sed '1d;$d'
}

shown stet > main.stet
stet run main.stet > printed
shown text | diff - printed

# The call is on line 5 of the program, and the pattern has to be in what refuses it.
refuses() {
  cat > main.stet <<END
import harbour/radar { Table }
data Stop {}
fn main() {
  var table = Table(10)
  _ = $2
}
END
  if stet run main.stet > said 2>&1 || ! grep -q "$1" said; then
    echo "$2 should have been refused with: $1"
    cat said
    exit 1
  fi
}

refuses 'clause of `SweepMs`' 'table.close_sweep(0, 2, (_, _, _) => {})'
refuses 'clause of `SweepMs`' 'table.close_sweep(60_001, 2, (_, _, _) => {})'
refuses 'clause of `Allowance`' 'table.close_sweep(1, -1, (_, _, _) => {})'
refuses 'clause of `Allowance`' 'table.close_sweep(1, 101, (_, _, _) => {})'
refuses undeclared-error 'table.close_sweep(1, 2, (_, _, _) => fail Stop {})'
refuses edit-overlap 'table.close_sweep(1, 2, (number, _, _) => _ = table.remove(number))'

# The program has no arguments, but the compiler can't know that, so these panic as it runs.
panics='stopped: Where at main.stet:5'
refuses "$panics" 'table.close_sweep(Env.args().size, 2, (_, _, _) => {})'
refuses "$panics" 'table.close_sweep(1, 101 + Env.args().size, (_, _, _) => {})'
refuses "$panics" 'Table(Env.args().size)'
refuses "$panics" 'Table(4_294_967_297 + Env.args().size)'
