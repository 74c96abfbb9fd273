// Timings worked by hand. The latencies are 2 for logic, 6 to add, 7 to multiply and 12 for memory.

import chainvec { Design }
import random
import ./helpers { spans, trace_of }
import ./random_programs { Trial, loop_trial, sliding_trial }

const chain = "vload v0, 0, 1\nvmul v0, v0, 3\nvadd v1, v0, v2"

test "each unit starts on the first result of the one before" {
  expect spans(chain) == [(0, 63), (12, 75), (19, 82)]
  report = trace_of(chain).report
  expect report.cycles == 88 and report.chained == 2 and report.instructions == 3
}

test "without chaining, each waits for the last result" {
  design = Design { chaining: false }
  expect spans(chain, design) == [(0, 63), (75, 138), (145, 208)]
  expect trace_of(chain, design).report.chained == 0
}

test "a mask chains as a vector does" {
  expect spans("vlt m0, v0, 0\nvmove v1, 0 if m0") == [(0, 63), (6, 69)]
}

test "different units overlap, and one unit takes its instructions in turn" {
  expect spans("vadd v0, v1, v2\nvmul v3, v1, v2\nvsub v4, v1, v2") == [(0, 63), (1, 64), (64, 127)]
}

test "a sum is only ready after its last element" {
  expect spans("vsum s0, v0\nadd s1, s1, 1\nadd s2, s0, 1") == [(0, 63), (1, 1), (69, 69)]
}

test "a scalar is read at the start, so it can be changed straight away" {
  expect spans("vmul v0, v0, s0\nadd s0, s0, 1") == [(0, 63), (1, 1)]
}

test "a quick unit's result doesn't overtake a slow one's to the same register" {
  expect spans("vdiv v0, v1, 2\nvmove v0, 1") == [(0, 63), (20, 83)]
}

test "only a length that changes waits for the work in flight" {
  expect spans("vindex v0\nlength s0, 99") == [(0, 63), (1, 1)]
  expect spans("vindex v0\nlength s0, 4\nvindex v1") == [(0, 63), (65, 65), (66, 69)]
}

test "a row of no elements takes as long as a row of one" {
  expect spans("length s0, 0\nvindex v0\nvadd v1, v0, v0") == [(0, 0), (1, 1), (3, 3)]
  expect trace_of("").report.cycles == 0
}

// The tests below don't look at the timing rules. They ask whether chaining ever does harm.

fn expect_no_later_with_chaining(trial: Trial) {
  program = trial.program()
  var on = copy trial.machine, off = copy trial.machine
  with_it = Design { ..trial.design, chaining: true }
  without_it = Design { ..trial.design, chaining: false }
  chained = chainvec.run_traced(program, edit on, with_it, 999) catch fault {
    expect chainvec.run(program, edit off, without_it, 999) fails fault
    return
  }

  unchained = chainvec.run_traced(program, edit off, without_it, 999)
  expect chained.timings.size == unchained.timings.size
  for n, timing in chained.timings {
    expect timing.start <= unchained.timings[n].start and timing.end <= unchained.timings[n].end
  }

  expect chained.report.cycles <= unchained.report.cycles
}

test "turning chaining on never makes an instruction start or end later" (seed: Int) {
  var rng = random.new(seed)
  expect_no_later_with_chaining(loop_trial(edit rng, 4))
}

fn check_sliding_loop(seed: Int) {
  var rng = random.new(seed)
  expect_no_later_with_chaining(sliding_trial(edit rng, 2))
}

test "nor with slides among slow rows" (seed: Int) { check_sliding_loop(seed) }

test "nor in fixed loops with slides" { check_sliding_loop(each(0..1000)) }

test "nor with a slide of any distance, between any two strides" {
  (places, stride) = (each(-64..=64), each(1, 4, 16))
  last = each("vadd v1, v1, 1", "vload v1, 0, 1", "vload v1, 0, 8", "vgather v1, 0, v3")
  source = "vload v1, 0, {stride}\nvslide v2, v1, {places}\n{last}"
  unchained = spans(source, Design { chaining: false })
  for n, (start, end) in spans(source) { expect start <= unchained[n].0 and end <= unchained[n].1 }
}
