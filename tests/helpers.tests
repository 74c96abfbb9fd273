import chainvec { Design, Length, Machine, Program, Timing, Trace }

// A thorough run damages the tests' programs, and some of them then loop forever.
const instruction_limit = 1000

pub fn program_of(source: Str) -> Program { Program.decode(chainvec.assemble(source)) }

// Returns the assembler's message, or "none" if it accepts the text.
pub fn refusal_of(source: Str) -> Text {
  _ = chainvec.assemble(source) catch e { return "{e}" }
  "none"
}

// It has 1,024 words, and address a holds 1000 + a.
pub fn numbered_machine(length: Length = 64) -> Machine {
  Machine { memory: List.filled_by(1024, address => 1000 + address), length }
}

pub fn run_source(source: Str, edit machine: Machine) {
  _ = chainvec.run(program_of(source), edit machine, instruction_limit: instruction_limit)
}

pub fn trace_on(source: Str, edit machine: Machine, design: Design = Design {}) -> Trace {
  chainvec.run_traced(program_of(source), edit machine, design, instruction_limit)
}

// Traces a program whose answers don't matter, on a machine of its own.
pub fn trace_of(source: Str, design: Design = Design {}) -> Trace {
  var machine = Machine { memory: List.filled(4096, 1) }
  trace_on(source, edit machine, design)
}

// Returns the start and the end of each instruction that ran.
pub fn spans_in(trace: Trace) -> List<(Int, Int)> {
  trace.timings.map(timing => (timing.start, timing.end))
}

// Returns those of a program's `trace_of`.
pub fn spans(source: Str, design: Design = Design {}) -> List<(Int, Int)> {
  spans_in(trace_of(source, design))
}

// Returns the cycle at which each element enters its unit.
pub fn entries(timing: Timing) -> List<Int> {
  List.filled_by(timing.length, i => timing.cycle_of(i))
}
