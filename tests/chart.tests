import chainvec { Columns, Machine }
import ./helpers { program_of, trace_of }
import ./plain_clock { plain_timings }
import ./random_programs { source_of }
import ./samples { Sample, sample }

const source = "length s0, 4\nvload v0, 0, 8\nvadd v1, v0, 1"

test "a chart shows the overlap and the banks' delay" {
  expect chainvec.chart(trace_of(source)).lines() == [
    "                start    end  banks  a column is 1 cycle",
    "length s0, 4        0      0         #",
    "vload v0, 0, 8      1     13     +9   #############-----------",
    "vadd v1, v0, 1     13     25                      #############-----",
  ]
}

test "a part of a run is scaled to fit" {
  trace = trace_of(source)
  expect chainvec.chart(trace, columns: 10, only: trace.positions_between(1, 3)).lines() == [
    "                start    end  banks  a column is 3 cycles",
    "vload v0, 0, 8      1     13     +9  #####---",
    "vadd v1, v0, 1     13     25             #####-",
  ]

  expect chainvec.chart(trace, only: []) == ""
}

test "a trace is charted with its own program, whatever is run after it" {
  var machine = Machine { memory: List.filled(1024, 1) }
  var program = program_of("vload v0, 0, 16\nvmul v0, v0, 2\nvsum s0, v0")
  first = chainvec.run_traced(program, edit machine)
  program = program_of(each("vload v0, 0, 1\nvmul v0, v0, 2\nvsum s0, v0", "halt"))
  _ = chainvec.run_traced(program, edit machine)

  expect chainvec.chart(first, columns: 30) == """
                     start    end  banks  a column is 18 cycles
    vload v0, 0, 16      0    504   +441  #############################
    vmul v0, v0, 2      12    516         #############################-
    vsum s0, v0         19    523          #############################

    """
}

test "a chart of only the loads and the store" {
  trace =
    trace_of("vload v0, 0, 1\nvmul v0, v0, 3\nvload v1, 64, 1\nvadd v1, v1, v0\nvstore v1, 64, 1")
  accesses = trace.positions_where(timing => timing.unit == :memory)
  expect chainvec.chart(trace, columns: 20, only: accesses) == """
                      start    end  banks  a column is 11 cycles
    vload v0, 0, 1        0     63         ######-
    vload v1, 64, 1      64    127              #######-
    vstore v1, 64, 1    128    191                    #######-

    """
}

// The trace has three timings.
fn positions(from: Int, to: Int) -> List<Int> {
  trace = trace_of("vload v0, 0, 16\nvmul v0, v0, 2\nvsum s0, v0")
  found = trace.positions_between(from, to)
  chart = chainvec.chart(trace, only: found)
  expect (chart == "") == found.is_empty()
  expect (chart == chainvec.chart(trace)) == (found.size == 3)
  found
}

test positions {
  0, 10                            => [0, 1, 2]
  Int.min_value(), Int.max_value() => [0, 1, 2]
  2, 10                            => [2]
  -7, 2                            => [0, 1]
  3, 10                            => []
  5, 10                            => []
  2, 1                             => []
}

test "a chart of no timings is empty" {
  trace = trace_of(source)
  expect chainvec.chart(trace, only: trace.positions_where(timing => timing.unit == :divide)) == ""
  expect chainvec.chart(trace, only: trace.positions_between(3, 3)) == ""
  expect chainvec.chart(trace_of("")) == ""
}

test "a timing prints its fields" {
  expect "{trace_of(source).timings[1]}"
    == `Timing { instruction: 1, unit: memory, length: 4, start: 1, end: 13, latency: 12, `
      + `is_chained: false, bank_delay: 9 }`
}

// The names and the cycles are the plain machine's and the plain clock's, and not the trace's.
fn expect_plain_chart(run: Sample, chart: Str, positions: [Int]) {
  expected = plain_timings(run.history, run.design)
  lines = chart.lines()
  expect lines.size == if positions.is_empty() { 0 } else { positions.size + 1 }
  for n, position in positions {
    (name, rest) = lines[n + 1].cut_text("  ")
    expect name == source_of([run.history[position].line]).trim()
    expect (rest else "").words().list() is [start, end, ..]
      and start.to_int() == expected[position].start
      and end.to_int() == expected[position].end
  }
}

test "each line of a chart names the instruction that had its timing" (seed: Int, picks: List<u8>) {
  run = sample(seed, is_loop: each(false, true))
  size = run.history.size
  expect_plain_chart(run, chainvec.chart(run.trace), List.filled_by(size, n => n))

  // These come in any order, and may repeat.
  chosen = picks.map(pick => Int(pick) % size)
  expect_plain_chart(run, chainvec.chart(run.trace, only: chosen), chosen)
}

test "any two numbers give the trace's positions between them, which can be charted" (
  seed: Int,
  near: (i8, i8),
  far: (Int, Int),
  columns: Columns,
) {
  run = sample(seed, is_loop: each(false, true))
  (from, to) = (each(Int(near.0), far.0), each(Int(near.1), far.1))
  expected = List.filled_by(run.history.size, n => n).filter(n => from <= n < to)
  positions = run.trace.positions_between(from, to)
  expect positions == expected
  expect_plain_chart(run, chainvec.chart(run.trace, columns, only: positions), expected)
}
