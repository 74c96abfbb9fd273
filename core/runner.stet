// Runs a program one instruction at a time, working out first its effect and then its timing.

import ./design { Design }
import ./fault { Fault }
import ./machine { Machine, execute }
import ./program { Program, steps_of }
import ./timer { Timer, Timing }

// The totals for a run, which begins at cycle 0 with every unit idle.
pub data Report {
  cycles: Int = 0,  // The cycle at which the last result arrives.
  instructions: Int = 0,
  chained: Int = 0,     // The instructions that started before the whole of a register was ready.
  bank_delay: Int = 0,  // The sum of the instructions' bank delays.
}

pub inline fn run(
  program: Program,
  edit machine: Machine,
  design: Design,
  instruction_limit: Int,
  visit: fn(Timing),
) -> Report fails Fault {
  steps = steps_of(program)
  var report = Report {}, timer = Timer.new(design), at = 0
  while steps.get(at) is some(step) {
    decreases instruction_limit - report.instructions

    if report.instructions >= instruction_limit {
      fail Fault { instruction: at, cause: :limit_reached }
    }

    outcome = execute(edit machine, step.instruction) catch trap {
      fail Fault { instruction: at, cause: trap.cause, element: trap.element }
    }

    timing = timer.time(at, step.needs, outcome, machine.length)
    report.add(timing)
    visit(timing)
    match outcome {
      :halted => break
      :jumped(target) => at = target
      :done | :changed_length | :accessed(_) => at += 1
    }
  }

  report
}

inline fn Report.add(edit self, timing: Timing) {
  @cycles = max(@cycles, timing.finish())
  @instructions += 1
  @chained += Int(timing.is_chained)
  @bank_delay += timing.bank_delay
}
