// Keeps a run's timings together with the program that was run. Only `record` makes a Trace, and no
// other module can change one, so its timings can't be paired with another program.

import ./clock { Report, Timeline }
import ./design { Design }
import ./fault { Fault }
import ./machine { Machine }
import ./program { Program, instructions_of }
import ./runner
import ./timing { Timing }

// A program, the totals of a run of it, and the timing of each instruction in the order that they
// ran.
pub type Trace {
  pub readonly program: Program,
  pub readonly report: Report,
  pub readonly timings: List<Timing>,
}
  claim every timing in @timings { 0 <= timing.instruction < instructions_of(@program).size }

pub fn record(
  take program: Program,
  edit machine: Machine,
  design: Design,
  instruction_limit: Int,
) -> Trace fails Fault {
  claim never panics
  claim terminates

  Timeline { report, timings } =
    runner.run(program, edit machine, design, instruction_limit, is_traced: true)
  Trace { program, report, timings }
}

// Returns the trace's positions from `from` up to but not including `to`, in order, for a chart of
// that stretch. Either number may be outside the trace, and there may be no such positions.
pub fn Trace.positions_between(self, from: Int, to: Int) -> List<Int> {
  claim never panics
  claim every position in result { from <= position < to and 0 <= position < @timings.size }
  claim every n in 1..result.size { result[n - 1] < result[n] }
  claim every position in 0..@timings.size {
    if from <= position < to { result.has(position) }
  }

  (first, end) = (max(from, 0), min(to, @timings.size))
  if end <= first { return [] }
  List.filled_by(end - first, n => first + n)
}

// Returns the positions of the timings that pass a test, for a chart of only those.
pub fn Trace.positions_where(self, is_chosen: fn(Timing) -> Bool) -> List<Int> {
  var positions = List<Int>()
  for position, timing in @timings {
    if is_chosen(timing) { positions.push(position) }
  }

  positions
}
