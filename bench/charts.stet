// Times charts of a few lines of a long run. It prints the charts, logs the times, and fails if
// they're too slow.

import ../chainvec { Machine, Program, Trace }

const page_size = 50
const line = "vadd v0, v0, 1\n"

fn trace_of(source: Str) -> Trace {
  var machine = Machine {}
  chainvec.run_traced(Program.decode(chainvec.assemble(source)), edit machine)
}

fn page_of(trace: Trace, page: Size) -> Text {
  first = page * page_size
  chainvec.chart(trace, only: trace.positions_between(first, first + page_size))
}

fn pages_in_a_second() -> Bool {
  trace = trace_of(line.repeat(100_000))
  start = Clock.monotonic()
  pages = List.filled_by(2000, page => page_of(trace, page))
  time = Clock.monotonic() - start
  for page in pages { Console.print(page) }
  Log.line("2,000 pages of a program of 100,000 lines take {time}")
  time < 1s
}

fn main() -> u8 {
  if pages_in_a_second() { 0 } else { 1 }
}
