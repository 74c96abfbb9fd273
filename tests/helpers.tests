import chainvec { Machine, Program }

pub fn program_of(source: Str) -> Program { Program.decode(chainvec.assemble(source)) }

pub fn run_source(source: Str, edit machine: Machine) {
  _ = chainvec.run(program_of(source), edit machine)
}
