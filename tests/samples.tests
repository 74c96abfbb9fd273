// Traces of random programs, each beside what the plain machine did with the same program.

import chainvec { Design, Machine, Trace }
import random
import ./helpers { program_of }
import ./plain_machine { Ran, plain_run }
import ./random_programs { random_design, random_loop, random_machine, random_program, source_of }

pub data Sample {
  design: Design,
  before: Machine,
  after: Machine,
  history: List<Ran>,
  trace: Trace,
}

// A run that faults has no timings, so programs are drawn until one halts.
pub fn sample(seed: Int, is_loop: Bool = false) -> Sample {
  var rng = random.new(seed)
  design = random_design(edit rng)
  before = random_machine(edit rng)
  loop {
    lines = if is_loop { random_loop(edit rng, 12) } else { random_program(edit rng) }
    var plain = copy before, after = copy before
    expected = plain_run(lines, edit plain, if is_loop { 300 } else { 60 })
    if expected.fault is not none { continue }
    trace = chainvec.run_traced(program_of(source_of(lines)), edit after, design)
    expect after == plain
    return Sample { design, before, after, history: expected.history, trace }
  }
}
