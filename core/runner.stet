// Runs a program one instruction at a time, working out first its effect and then its timing.

import ./banks { Banks }
import ./design { Design, Unit }
import ./fault { Fault }
import ./machine { Machine, execute }
import ./program { Program, steps_of }
import ./rows { Element, Length }
import ./scoreboard { Scoreboard }
import ./span { Span }

// The totals for a run, which begins at cycle 0 with every unit idle.
pub data Report {
  cycles: Int = 0,  // The cycle at which the last result arrives.
  instructions: Int = 0,
  chained: Int = 0,     // The instructions that started before the whole of a register was ready.
  bank_delay: Int = 0,  // The sum of the instructions' bank delays.
}

// When one instruction ran.
pub data Timing {
  instruction: Int,  // Its number in the program.
  unit: Unit,
  length: Length,  // This is 1 for a scalar instruction.
  start: Int,      // The cycle at which its first element enters the unit.
  end: Int,        // The cycle at which its last element does.
  latency: Int,
  is_chained: Bool,
  bank_delay: Int,  // How much later it ends because of busy banks.
}

// Returns the cycle at which an element enters the unit. Its result is ready `latency` later.
pub fn Timing.cycle_of(self, element: Element) -> Int {
  require element < @length, @start <= @end

  Span { first: @start, last: @end }.at(element, @length)
}

// Returns the cycle at which the instruction's last result is ready.
pub fn Timing.finish(self) -> Int { @end + @latency }

pub inline fn run(
  program: Program,
  edit machine: Machine,
  design: Design,
  instruction_limit: Int,
  visit: fn(Timing),
) -> Report fails Fault {
  steps = steps_of(program)
  var report = Report {}, scoreboard = Scoreboard.new(design), at = 0
  var banks = Banks.new(design.banks, design.bank_busy_cycles)
  while steps.get(at) is some(step) {
    decreases instruction_limit - report.instructions

    if report.instructions >= instruction_limit {
      fail Fault { instruction: at, cause: :limit_reached }
    }

    outcome = execute(edit machine, step.instruction) catch trap {
      fail Fault { instruction: at, cause: trap.cause, element: trap.element }
    }

    if outcome is :changed_length { scoreboard.drain() }
    length: Length = if step.needs.is_vector { machine.length } else { 1 }
    booking = scoreboard.earliest(step.needs, length)
    var span = booking.span
    if outcome is :accessed(access) { span = banks.reserve(access, length, span) }
    scoreboard.book(step.needs, span)

    timing = Timing {
      instruction: at,
      unit: step.needs.unit,
      length,
      start: span.first,
      end: span.last,
      latency: design.latency(step.needs.unit),
      is_chained: span.first < booking.registers_ready,
      bank_delay: span.last - booking.span.last,
    }

    report.add(timing)
    visit(timing)
    match outcome {
      :halted => break
      :jumped(target) => at = target
      :done | :changed_length | :accessed(_) => at += 1
    }
  }

  report
}

inline fn Report.add(edit self, timing: Timing) {
  @cycles = max(@cycles, timing.finish())
  @instructions += 1
  @chained += Int(timing.is_chained)
  @bank_delay += timing.bank_delay
}
