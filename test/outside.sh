#!/bin/sh
# A position outside the trace that's given straight to a chart panics, which only a script can see.
set -e
cd "$(dirname "$0")/.."
mkdir -p tmp
cat > tmp/outside.stet <<'END'
import ../chainvec { Machine, Program }

fn main() {
  var machine = Machine {}
  trace = chainvec.run_traced(Program.decode(chainvec.assemble("halt")), edit machine)
  Console.print(chainvec.chart(trace, only: Env.args().filter_map(arg => arg.to_int())))
}
END

stet build tmp/outside.stet --dev -o tmp/outside
tmp/outside 0 | grep -q '^halt '
for position in -1 1; do
  if tmp/outside 0 "$position" 2> tmp/outside.out || ! grep -q '^stopped: Index' tmp/outside.out; then
    echo "no panic at position $position"
    exit 1
  fi
done
