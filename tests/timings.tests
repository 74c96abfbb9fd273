// Compares the timings of random programs with the plain clock's.

import chainvec { Design, Machine, Report }
import random
import ./helpers { program_of }
import ./plain_clock { PlainTiming, plain_timings, reported }
import ./plain_machine { plain_run }
import ./random_programs { Line, Trial, indexed_trial, line_of, loop_trial, sliding_trial }
import ./safety { expect_safe }
import ./samples { Sample, sample }

fn expect_plain_timings(run: Sample) {
  expected = plain_timings(run.history, run.design)
  expect expected == run.trace.timings.map(reported)
  expect run.trace.timings.map(timing => timing.instruction) == run.history.map(ran => ran.at)
  expect run.trace.report == Report {
    cycles: expected.map(timing => timing.finish).max() else 0,
    instructions: expected.size,
    chained: expected.count(timing => timing.is_chained),
    bank_delay: expected.sum(timing => timing.bank_delay),
  }
}

test "starts and ends are those found by trying every cycle" (seed: Int) {
  expect_plain_timings(sample(seed))
}

test "a loop's starts and ends are those found by trying every cycle" (seed: Int) {
  expect_plain_timings(sample(seed, is_loop: true))
}

test "fixed programs have the plain timings, and many of them chain and collide" {
  var chained = 0, delayed = 0
  for seed in 0..300 {
    run = sample(seed)
    expect_plain_timings(run)
    chained += run.trace.report.chained
    delayed += run.trace.timings.count(timing => timing.bank_delay > 0)
  }

  expect chained > 300 and delayed > 300
}

// The proofs begin below these two calls, so this is what checks that they pass their arguments on.
test "run and run_traced both keep to the caller's design and limit" (seed: Int) {
  var rng = random.new(seed)
  trial = loop_trial(edit rng, 6)
  Trial { lines, design, machine: before } = trial
  (program, limit) = (trial.program(), rng.below(250))
  var plain = copy before, traced = copy before, untraced = copy before
  expected = plain_run(lines, edit plain, limit)
  if expected.fault is some(fault) {
    expect chainvec.run_traced(program, edit traced, design, limit) fails fault
    expect chainvec.run(program, edit untraced, design, limit) fails fault
  } else {
    trace = chainvec.run_traced(program, edit traced, design, limit)
    expect_plain_timings(Sample { design, before, after: plain, history: expected.history, trace })
    expect chainvec.run(program, edit untraced, design, limit) == trace.report
  }

  expect traced == plain and untraced == plain
}

fn expect_plain_and_safe(trial: Trial) {
  Trial { lines, design, machine: before } = trial
  var plain = copy before, after = copy before
  expected = plain_run(lines, edit plain, 999)
  trace = chainvec.run_traced(trial.program(), edit after, design)
  expect after == plain and expected.fault is none

  run = Sample { design, before, after, history: expected.history, trace }
  expect_plain_timings(run)
  expect_safe(run)
}

test "gathers and scatters among slow rows have the plain timings, and are safe" (seed: Int) {
  var rng = random.new(seed)
  expect_plain_and_safe(indexed_trial(edit rng, 3))
}

fn check_sliding_loop(seed: Int) {
  var rng = random.new(seed)
  expect_plain_and_safe(sliding_trial(edit rng, 2))
}

test "slides among gathers and slow rows have the plain timings, and are safe" (seed: Int) {
  check_sliding_loop(seed)
}

test "fixed loops with slides have the plain timings, and are safe" {
  check_sliding_loop(each(0..500))
}

fn timings_of(take trial: Trial) -> List<PlainTiming> {
  chainvec.run_traced(trial.program(), edit trial.machine, trial.design).timings.map(reported)
}

// With n below 0 a slide has no wait of its own, so any difference is in what it holds up. No
// element is on in m7, so both programs go on with the same indexes and masks.
fn compare_with_moves(seed: Int) {
  var rng = random.new(seed)
  var slides = sliding_trial(edit rng, 2)
  slides.machine.masks[7] = 0
  var moves = copy slides
  for at, line in copy slides.lines {
    if line.name == "vslide" and line.arguments is [_, own, :number(places)] and places < 0 {
      slides.lines[at] = Line { name: "vslide", arguments: [own, own, :number(places)], mask: 7 }
      moves.lines[at] = Line { name: "vmove", arguments: [own, own], mask: 7 }
    }
  }

  expect timings_of(slides) == timings_of(moves)
}

test "a slide onto its own register holds up only what a move would" (seed: Int) {
  compare_with_moves(seed)
}

test "in fixed loops, a slide onto its own register holds up only what a move would" {
  compare_with_moves(each(0..300))
}

// Random loops seldom have a bank put off a load while it's behind a slow slide.
test "a load that waits for both a slide and a bank has the plain timings, and is safe" {
  (places, address, stride) = (each(-5..0), each(0..4), each(1, 2))
  design = Design { banks: 4, bank_busy_cycles: each(5, 9), memory_latency: each(6, 20, 33) }
  lines: List<Line> = [
    line_of("vload", [:v(1), :number(0), :number(0)]),
    line_of("vslide", [:v(2), :v(1), :number(places)]),
    line_of("vstore", [:v(3), :number(0), :number(each(0, 1, 2))]),
    line_of("vload", [:v(1), :number(address), :number(stride)]),
  ]

  machine = Machine { memory: List.filled_by(64, a => a), length: 6 }
  expect_plain_and_safe(Trial { lines, design, machine })
}

test "the largest settings don't overflow" {
  most = 65_536
  design = Design { banks: most, bank_busy_cycles: most, memory_latency: most }
  var machine = Machine { memory: [1] }
  program = program_of("vload v0, 0, 0\nvload v1, 9223372036854775807, -9223372036854775807 if m0")
  expect chainvec.run(program, edit machine, design).cycles == 64 * most + 62 + most
}
