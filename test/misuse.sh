#!/bin/sh
# A chart is only right if its timings are those of its program. This checks that the compiler lets
# a caller read a trace, and refuses each way of putting it together with parts of another run.
set -e
cd "$(dirname "$0")/.."
mkdir -p tmp

# Checks a caller that has the given statement on line 7.
compiles() {
  cat > tmp/misuse.stet <<END
import ../chainvec

pub fn lesson(edit trace: chainvec.Trace, other: chainvec.Trace, program: chainvec.Program) {
  Console.print("{trace.report.cycles} {other.timings[0].start} {program.listing()}")
  trace = other

  $1
}
END
  stet check tmp/misuse.stet > tmp/misuse.out 2>&1
}

compiles '_ = trace == other' || { cat tmp/misuse.out; exit 1; }

status=0
for misuse in \
  '_ = chainvec.chart(program, trace.timings)' \
  '_ = chainvec.chart(trace, other.timings)' \
  'trace.program = program' \
  'trace.timings = other.timings' \
  'trace.timings.extend(other.timings)' \
  'trace.timings[0].instruction = 1' \
  'trace = chainvec.Trace { ..trace, program }' \
  'trace = chainvec.Trace { ..trace, timings: other.timings }'
do
  if compiles "$misuse" || ! grep -q 'misuse.stet:7:' tmp/misuse.out; then
    echo "not refused: $misuse"
    status=1
  fi
done

exit $status
