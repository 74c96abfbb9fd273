// Runs byte programs on an invented vector processor, and says how many cycles they take.

pub module

import ./core/assembler
import ./core/chart as charts
import ./core/clock
import ./core/design as designs
import ./core/fault
import ./core/format
import ./core/machine as machines
import ./core/program as programs
import ./core/rows
import ./core/runner
import ./core/timing
import ./core/trace as traces

pub type Program = programs.Program
pub type BadProgram = format.BadProgram
pub type Flaw = format.Flaw
pub type BadAssembly = assembler.BadAssembly
pub type Mistake = assembler.Mistake
pub type Machine = machines.Machine
pub type Length = rows.Length
pub type Row = rows.Row
pub type Fault = fault.Fault
pub type Cause = fault.Cause
pub type Design = designs.Design
pub type Setting = designs.Setting
pub type Unit = designs.Unit
pub type Report = clock.Report
pub type Trace = traces.Trace
pub type Timing = timing.Timing
pub type Element = rows.Element
pub type Columns = charts.Columns

// Turns assembly text into the bytes that Program.decode reads.
pub fn assemble(source: Str) -> List<u8> fails BadAssembly { assembler.assemble(source) }

// Runs a program from its first instruction until it halts or passes its last. After a fault, the
// machine is as the instructions before the faulty one left it. Give an instruction_limit to stop a
// program that may never halt.
pub fn run(
  program: Program,
  edit machine: Machine,
  design: Design = Design {},
  instruction_limit: Int = Int.max_value(),
) -> Report fails Fault {
  claim never panics
  claim terminates

  runner.run(program, edit machine, design, instruction_limit, is_traced: false).report
}

// Does what `run` does, and also keeps the program, with a timing for each instruction that runs.
pub fn run_traced(
  take program: Program,
  edit machine: Machine,
  design: Design = Design {},
  instruction_limit: Int = Int.max_value(),
) -> Trace fails Fault {
  claim never panics
  claim terminates
  claim if succeeds { result.program == old program }

  // There's a timing for each instruction that ran, and they suit the trace's own program.
  claim if succeeds {
    result.timings.size == result.report.instructions
      and runner.keeps_to_registers(result.program, design, result.timings)
  }

  traces.record(program, edit machine, design, instruction_limit)
}

// Draws a trace's timings, with bars that fit in the given number of columns. To draw just some of
// them, give their positions in `trace.timings` as `only`, in the order that they're to be drawn.
pub fn chart(trace: Trace, columns: Columns = 50, only: [Int]? = none) -> Text {
  charts.draw(trace, columns, only)
}
