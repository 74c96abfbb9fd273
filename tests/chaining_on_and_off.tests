// These tests don't look at the timing rules. They run programs with chaining and without, and ask
// whether it ever does harm.

import chainvec { Design }
import random
import ./helpers { spans }
import ./random_programs { Trial, loop_trial, sliding_trial }

fn expect_no_later_with_chaining(trial: Trial) {
  program = trial.program()
  var on = copy trial.machine, off = copy trial.machine
  with_it = Design { ..trial.design, chaining: true }
  without_it = Design { ..trial.design, chaining: false }
  chained = chainvec.run_traced(program, edit on, with_it, 999) catch fault {
    expect chainvec.run(program, edit off, without_it, 999) fails fault
    return
  }

  unchained = chainvec.run_traced(program, edit off, without_it, 999)
  expect chained.timings.size == unchained.timings.size
  for n, timing in chained.timings {
    expect timing.start <= unchained.timings[n].start and timing.end <= unchained.timings[n].end
  }

  expect chained.report.cycles <= unchained.report.cycles
}

test "turning chaining on never makes an instruction start or end later" (seed: Int) {
  var rng = random.new(seed)
  expect_no_later_with_chaining(loop_trial(edit rng, 4))
}

fn check_sliding_loop(seed: Int) {
  var rng = random.new(seed)
  expect_no_later_with_chaining(sliding_trial(edit rng, 2))
}

test "chaining makes nothing later in a loop with slides among slow rows" (seed: Int) {
  check_sliding_loop(seed)
}

test "chaining makes nothing later in fixed loops with slides" { check_sliding_loop(each(0..1000)) }

test "chaining makes nothing later with a slide of any distance, between any two strides" {
  (places, stride) = (each(-64..=64), each(1, 4, 16))
  last = each("vadd v1, v1, 1", "vload v1, 0, 1", "vload v1, 0, 8", "vgather v1, 0, v3")
  source = "vload v1, 0, {stride}\nvslide v2, v1, {places}\n{last}"
  unchained = spans(source, Design { chaining: false })
  for n, (start, end) in spans(source) { expect start <= unchained[n].0 and end <= unchained[n].1 }
}
