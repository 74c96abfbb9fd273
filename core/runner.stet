// Runs a program one instruction at a time, working out first its effect and then its timing.

import ./design { Design, Unit }
import ./fault { Fault }
import ./machine { Machine, execute }
import ./program { Program, steps_of }
import ./rows { Element, Length }
import ./scoreboard { Scoreboard }
import ./span { Span }

// The totals for a run, which begins at cycle 0 with every unit idle.
pub data Report {
  cycles: Int = 0,  // The cycle at which the last result arrives.
  instructions: Int = 0,
  chained: Int = 0,  // The instructions that started before the whole of a register was ready.
}

// When one instruction ran.
pub data Timing {
  instruction: Int,  // Its number in the program.
  unit: Unit,
  length: Length,  // This is 1 for a scalar instruction.
  start: Int,      // The cycle at which its first element enters the unit.
  end: Int,        // The cycle at which its last element does.
  latency: Int,
  is_chained: Bool,
}

// Returns the cycle at which an element enters the unit. Its result is ready `latency` later.
pub fn Timing.cycle_of(self, element: Element) -> Int {
  require element < @length, @start <= @end

  Span { first: @start, last: @end }.at(element, @length)
}

// Returns the cycle at which the instruction's last result is ready.
pub fn Timing.finish(self) -> Int { @end + @latency }

pub inline fn run(
  program: Program,
  edit machine: Machine,
  design: Design,
  instruction_limit: Int,
  visit: fn(Timing),
) -> Report fails Fault {
  steps = steps_of(program)
  var report = Report {}, scoreboard = Scoreboard.new(design), at = 0
  while steps.get(at) is some(step) {
    decreases instruction_limit - report.instructions

    if report.instructions >= instruction_limit {
      fail Fault { instruction: at, cause: :limit_reached }
    }

    outcome = execute(edit machine, step.instruction) catch trap {
      fail Fault { instruction: at, cause: trap.cause, element: trap.element }
    }

    if outcome is :changed_length { scoreboard.drain() }
    length: Length = if step.needs.is_vector { machine.length } else { 1 }
    booking = scoreboard.earliest(step.needs, length)
    scoreboard.book(step.needs, booking.span)

    timing = Timing {
      instruction: at,
      unit: step.needs.unit,
      length,
      start: booking.span.first,
      end: booking.span.last,
      latency: design.latency(step.needs.unit),
      is_chained: booking.is_chained,
    }

    report.add(timing)
    visit(timing)
    match outcome {
      :halted => break
      :jumped(target) => at = target
      :done | :changed_length => at += 1
    }
  }

  report
}

inline fn Report.add(edit self, timing: Timing) {
  @cycles = max(@cycles, timing.finish())
  @instructions += 1
  @chained += Int(timing.is_chained)
}
