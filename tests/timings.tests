import chainvec { Design, Machine, Report, Trace }
import random
import ./helpers { program_of }
import ./plain_clock { PlainTiming, plain_timings }
import ./plain_machine { Ran, plain_run }
import ./random_programs { random_design, random_machine, random_program, source_of }

data Sample { design: Design, before: Machine, after: Machine, history: List<Ran>, trace: Trace }

// A run that faults has no timings, so programs are drawn until one halts.
fn sample(seed: Int) -> Sample {
  var rng = random.new(seed)
  design = random_design(edit rng)
  before = random_machine(edit rng)
  loop {
    lines = random_program(edit rng)
    var plain = copy before, after = copy before
    expected = plain_run(lines, edit plain, 60)
    if expected.fault is not none { continue }
    trace = chainvec.run_traced(program_of(source_of(lines)), edit after, design)
    expect after == plain
    return Sample { design, before, after, history: expected.history, trace }
  }
}

fn expect_plain_timings(run: Sample) {
  expected = plain_timings(run.history, run.design)
  expect expected == run.trace.timings.map(timing => PlainTiming {
    start: timing.start,
    end: timing.end,
    finish: timing.finish(),
    is_chained: timing.is_chained,
    bank_delay: timing.bank_delay,
  })

  expect run.trace.timings.map(timing => timing.instruction) == run.history.map(ran => ran.at)
  expect run.trace.report == Report {
    cycles: expected.map(timing => timing.finish).max() else 0,
    instructions: expected.size,
    chained: expected.count(timing => timing.is_chained),
    bank_delay: expected.sum(timing => timing.bank_delay),
  }
}

test "starts and ends are those found by trying every cycle" (seed: Int) {
  expect_plain_timings(sample(seed))
}

test "so are those of fixed programs, many of which chain and collide" {
  var chained = 0, delayed = 0
  for seed in 0..300 {
    run = sample(seed)
    expect_plain_timings(run)
    chained += run.trace.report.chained
    delayed += run.trace.timings.count(timing => timing.bank_delay > 0)
  }

  expect chained > 300 and delayed > 300
}
