#!/bin/sh
# Releases callers that run programs. Each has to prove the whole simulator, without the help of
# proofs/found, so a step that takes too long a search fails here.
set -e
cd "$(dirname "$0")/.."
mkdir -p tmp

# Prints README.md's first block of this kind.
first_block() {
  awk -v fence="\`\`\`$1" 'inside && /^```/ { exit } inside { print } $0 == fence { inside = 1 }' README.md
}

first_block stet > tmp/example.main
{ first_block text; echo; } > tmp/example.expected  # A chart ends its own last line.
test/release.sh tmp/example.main tmp/example.expected

# Which claims a caller has to prove depends on what it calls, so this one calls everything.
cat > tmp/everything.main <<'END'
import course/chainvec { Design, Machine, Program }

fn main() {
  program = Program.decode(chainvec.assemble("vindex v1\nvslide v2, v1, 1\nvgather v0, 0, v2"))
  var machine = Machine { memory: List.filled(64, 1) }
  report = chainvec.run(program, edit machine, Design { banks: 17 }, instruction_limit: 9)
  trace = chainvec.run_traced(program, edit machine)
  gather = trace.timings[2]
  Console.print("{program.listing()[2]} is one of {report.instructions}")
  Console.print("It starts at {gather.cycle_of(0)}, and finishes at {gather.finish()}")

  last = chainvec.chart(trace, only: trace.positions_between(2, 3))
  accesses = chainvec.chart(trace, only: trace.positions_where(timing => timing.unit == :memory))
  Console.print("{last == accesses}")
}
END

cat > tmp/everything.expected <<'END'
vgather v0, 0, v2 is one of 3
It starts at 66, and finishes at 141
true
END

test/release.sh tmp/everything.main tmp/everything.expected
