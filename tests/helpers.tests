import chainvec { Design, Machine, Program, Trace }

// A thorough run damages the tests' programs, and some of them then loop forever.
const instruction_limit = 1000

pub fn program_of(source: Str) -> Program { Program.decode(chainvec.assemble(source)) }

pub fn run_source(source: Str, edit machine: Machine) {
  _ = chainvec.run(program_of(source), edit machine, instruction_limit: instruction_limit)
}

pub fn trace_of(source: Str, design: Design = Design {}) -> Trace {
  var machine = Machine { memory: List.filled(4096, 1) }
  chainvec.run_traced(program_of(source), edit machine, design, instruction_limit)
}

// Returns the start and the end of each instruction that runs.
pub fn spans(source: Str, design: Design = Design {}) -> List<(Int, Int)> {
  trace_of(source, design).timings.map(timing => (timing.start, timing.end))
}
