// Runs a program one instruction at a time, working out first its effect and then its timing.

import cpu/simd512
import ./design { Design }
import ./fault { Fault }
import ./machine { Machine, Registers, execute }
import ./program { Program, all_needs_of, instructions_of }
import ./timer { Timer, Timing }

// The totals for a run, which begins at cycle 0 with every unit idle.
pub data Report {
  cycles: Int = 0,  // The cycle at which the last result arrives.
  instructions: Int = 0,
  chained: Int = 0,     // The instructions that started before the whole of a register was ready.
  bank_delay: Int = 0,  // The sum of the instructions' bank delays.
}

pub simd fn run(
  program: Program,
  edit machine: Machine,
  design: Design,
  instruction_limit: Int,
  visit: fn(Timing),
) -> Report fails Fault {
  simd512.enable()
  instructions = instructions_of(program)
  needs = all_needs_of(program)
  var registers = Registers.of(machine)
  var report = Report {}, timer = Timer.new(design), at = 0
  while instructions.get(at) is some(instruction) {
    decreases instruction_limit - report.instructions

    if report.instructions >= instruction_limit {
      registers.write_to(edit machine)
      fail Fault { instruction: at, cause: :limit_reached }
    }

    outcome = execute(edit registers, edit machine.memory, instruction) catch trap {
      registers.write_to(edit machine)
      fail Fault { instruction: at, cause: trap.cause, element: trap.element }
    }

    timing = timer.time(at, needs[at], outcome, registers.length)
    report.add(timing)
    visit(timing)
    match outcome {
      :halted => break
      :jumped(target) => at = target
      :done | :changed_length | :accessed(_) => at += 1
    }
  }

  registers.write_to(edit machine)
  report
}

inline fn Report.add(edit self, timing: Timing) {
  @cycles = max(@cycles, timing.finish())
  @instructions += 1
  @chained += Int(timing.is_chained)
  @bank_delay += timing.bank_delay
}
