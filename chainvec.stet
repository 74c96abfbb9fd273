// Runs byte programs on an invented vector processor, and says how many cycles they take.

pub module

import ./core/assembler
import ./core/fault
import ./core/format
import ./core/machine as machines
import ./core/program as programs
import ./core/rows

pub type Program = programs.Program
pub type BadProgram = format.BadProgram
pub type Flaw = format.Flaw
pub type BadAssembly = assembler.BadAssembly
pub type Mistake = assembler.Mistake
pub type Machine = machines.Machine
pub type Length = rows.Length
pub type Row = rows.Row
pub type Fault = fault.Fault
pub type Cause = fault.Cause

pub data Report { instructions: Int = 0 }

// Turns assembly text into the bytes that Program.decode reads.
pub fn assemble(source: Str) -> List<u8> fails BadAssembly { assembler.assemble(source) }

// Runs a program from its first instruction until it halts or passes its last. After a fault, the
// machine is as the instructions before the faulty one left it. Give an instruction_limit to stop a
// program that may never halt.
pub fn run(
  program: Program,
  edit machine: Machine,
  instruction_limit: Int = Int.max_value(),
) -> Report fails Fault {
  instructions = programs.instructions_of(program)
  var report = Report {}, at = 0
  while instructions.get(at) is some(instruction) {
    if report.instructions >= instruction_limit {
      fail Fault { instruction: at, cause: :limit_reached }
    }

    flow = machines.execute(edit machine, instruction) catch trap {
      fail Fault { instruction: at, cause: trap.cause, element: trap.element }
    }

    report.instructions += 1
    match flow {
      :next => at += 1
      :jump(target) => at = target
      :halt => break
    }
  }

  report
}
