// Times charts of a few lines of a long run. It prints the charts, logs the times, and fails if
// they're too slow.

import ../chainvec { Machine, Program, Trace }

const page_size = 50
const line = "vadd v0, v0, 1\n"

fn trace_of(source: Str) -> Trace {
  var machine = Machine {}
  chainvec.run_traced(Program.decode(chainvec.assemble(source)), edit machine)
}

fn page_of(trace: Trace, page: Size) -> Text {
  first = page * page_size
  chainvec.chart(trace, only: trace.positions_between(first, first + page_size))
}

fn pages_in_a_second() -> Bool {
  trace = trace_of(line.repeat(100_000))
  start = Clock.monotonic()
  pages = List.filled_by(2000, page => page_of(trace, page))
  time = Clock.monotonic() - start
  for page in pages { Console.print(page) }
  Log.line("2,000 pages of a program of 100,000 lines take {time}")
  time < 1s
}

// The least of several tries, so that a busy machine doesn't count.
fn time_of_first_page(source: Str) -> Duration {
  trace = trace_of(source)
  var least = 1h, bytes = 0
  for _ in 0..50 {
    start = Clock.monotonic()
    bytes = page_of(trace, 0).size
    least = min(least, Clock.monotonic() - start)
  }

  if bytes == 0 { panic("the page has lines") }
  least
}

// Each run begins with the same page, and has thousands of times as much that isn't drawn.
fn time_follows_the_lines_drawn() -> Bool {
  page = line.repeat(page_size)
  runs: List<(Text, Text)> = [
    ("a long program", page + line.repeat(200_000)),
    ("a long program that halts early", page + "halt\n" + line.repeat(200_000)),
    ("a long loop", page + "top: add s0, s0, 1\nblt s0, 500000, top"),
  ]

  alone = time_of_first_page(page)
  Log.line("A page by itself takes {alone}")
  var follows = true
  for (name, source) in runs {
    time = time_of_first_page(source)
    Log.line("The same page of {name} takes {time}")
    if time > alone * 10 { follows = false }
  }

  follows
}

fn main() -> u8 {
  checks = [pages_in_a_second(), time_follows_the_lines_drawn()]
  if checks.has(false) { 1 } else { 0 }
}
