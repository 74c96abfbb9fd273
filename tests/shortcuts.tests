// A run only takes its shortcuts once it's long. These tests make it take them at once, and compare
// it with the plain machine and the plain clock, or with a run that takes none.

import chainvec { Design, Fault, Machine, Program, Setting }
import random { Rng }
import ../core/clock { Timeline }
import ../core/runner
import ../core/tuning { Tuning }
import ./helpers { program_of }
import ./plain_clock { plain_timings, reported }
import ./plain_machine { plain_run }
import ./random_programs {
  Line, Trial, indexed_trial, loop_trial, pick, random_machine, sliding_trial,
}

const no_shortcuts = Tuning { instructions_per_memo: 1 << 40, uses_per_panel: 1 << 40 }

fn eager_tuning(edit rng: Rng) -> Tuning {
  Tuning {
    instructions_per_memo: pick(edit rng, [0, 0, 1, 8]),
    memo_bytes: pick(edit rng, [4_000_000, 4_000_000, 0, rng.below(20_000)]),
    uses_per_word: pick(edit rng, [0, 0, 1]),
    uses_per_panel: pick(edit rng, [0, 0, 100]),
  }
}

data Ending { machine: Machine, timeline: Timeline?, fault: Fault? }

fn ending_of(
  program: Program,
  take machine: Machine,
  design: Design,
  limit: Int,
  is_traced: Bool,
  tuning: Tuning,
) -> Ending {
  timeline = runner.run(program, edit machine, design, limit, is_traced, tuning) catch fault {
    return Ending { machine, timeline: none, fault }
  }

  Ending { machine, timeline, fault: none }
}

// Runs a trial with a trace and without, and returns whether it halted.
fn compare_with_plain(trial: Trial, limit: Int, tuning: Tuning) -> Bool {
  Trial { lines, design, machine } = trial
  var plain = copy machine
  expected = plain_run(lines, edit plain, limit)

  program = trial.program()
  traced = ending_of(program, machine, design, limit, true, tuning)
  untraced = ending_of(program, machine, design, limit, false, tuning)
  expect traced.machine == plain and traced.fault == expected.fault
  expect untraced.machine == plain and untraced.fault == expected.fault
  timeline = traced.timeline else return false
  expect timeline.timings.map(reported) == plain_timings(expected.history, design)
  expect untraced.timeline?.report == timeline.report
  true
}

test "shortcuts give the plain answers, faults and timings" (seed: Int) {
  var rng = random.new(seed)
  trial = loop_trial(edit rng, 12)
  limit = pick(edit rng, [999, 999, rng.below(150)])
  _ = compare_with_plain(trial, limit, eager_tuning(edit rng))
}

// A user's design may have more banks than the plain clock's tests draw, so its notes fill sooner.
test "shortcuts give the plain timings with any number of banks" (seed: Int, banks: Setting) {
  var rng = random.new(seed)
  var trial = loop_trial(edit rng, 6)
  trial.design.banks = banks
  _ = compare_with_plain(trial, 999, eager_tuning(edit rng))
}

// Remembering a stretch rewinds the timer, often while a gather's registers are still in flight.
fn check_indexed_loop(seed: Int) {
  var rng = random.new(seed)
  trial = indexed_trial(edit rng, 6)
  expect compare_with_plain(trial, 999, eager_tuning(edit rng))
}

test "each lap's gathers and scatters are timed by their own indexes and masks" (seed: Int) {
  check_indexed_loop(seed)
}

test "shortcuts keep the plain timings of fixed loops with gathers and scatters" {
  check_indexed_loop(each(0..500))
}

// A stretch often ends between a slide and the instruction that has to wait for it.
fn check_sliding_loop(seed: Int) {
  var rng = random.new(seed)
  trial = sliding_trial(edit rng, 5)
  expect compare_with_plain(trial, 999, eager_tuning(edit rng))
}

test "a slide's waits outlast a stretch" (seed: Int) { check_sliding_loop(seed) }

test "a slide's waits outlast a stretch in fixed loops" { check_sliding_loop(each(0..300)) }

// Returns whether the program halted.
fn compare_with_no_shortcuts(seed: Int) -> Bool {
  var rng = random.new(seed)
  trial = loop_trial(edit rng, pick(edit rng, [5, 40, 300]))
  (program, design, machine) = (trial.program(), trial.design, trial.machine)
  is_traced = rng.chance(0.7)
  tuning = if rng.chance(0.2) { Tuning {} } else { eager_tuning(edit rng) }
  ending = ending_of(program, machine, design, 9999, is_traced, tuning)
  expect ending == ending_of(program, machine, design, 9999, is_traced, no_shortcuts)
  ending.fault is none
}

test "a longer loop ends the same with shortcuts and without" (seed: Int) {
  _ = compare_with_no_shortcuts(seed)
}

test "fixed loops end the same with shortcuts and without, and most of them halt" {
  var halted = 0
  for seed in 0..300 { halted += Int(compare_with_no_shortcuts(seed)) }
  expect halted > 150
}

test "a loop that goes back to its top from two places, or stops partway through a lap" {
  source = """
    top: add s0, s0, 1
      load s1, s0
      rem s2, s0, {each(1, 2, 5)}
      beq s2, 1, top
      vload v0, s0, s2
      blt s0, 200, top
    """

  program = program_of(source)
  machine = Machine { memory: List.filled(999, 1) }
  design = Design { banks: each(1, 17, 65_536) }
  tuning = Tuning { instructions_per_memo: 0 }
  whole = ending_of(program, machine, design, 9999, true, tuning)
  expect whole == ending_of(program, machine, design, 9999, true, no_shortcuts)

  // Each timing is of the instruction that a run with that limit stops at.
  timeline = whole.timeline else panic("it halts")
  for limit in 0..300 {
    fault = Fault { instruction: timeline.timings[limit].instruction, cause: :limit_reached }
    expect ending_of(program, machine, design, limit, false, no_shortcuts).fault == fault
  }
}

test "fused instructions give the plain answers, whichever of their registers are the same" {
  (product, other, total) = (each(0..2), each(0..3), each(0..4))
  lines: List<Line> = [
    Line { name: "vload", arguments: [:v(0), :number(each(9, 2337)), :number(1)], mask: none },
    Line { name: "vmul", arguments: [:v(product), :v(0), :s(1)], mask: none },
    Line { name: each("vadd", "vsub"), arguments: [:v(total), :v(other), :v(product)], mask: none },
  ]

  var rng = random.new(1)
  machine = Machine { ..random_machine(edit rng), length: each(63, 64) }
  for limit in 1..=3 {
    _ = compare_with_plain(Trial { lines, design: Design {}, machine }, limit, Tuning {})
  }
}

// The real limit is minutes away even on the slowest design, and an overflow would be hours away.
test "a program that never halts is stopped before its cycles can overflow" {
  program = program_of("top: add s0, s0, 1\nvload v0, 0, 0\njump top")
  design = Design { bank_busy_cycles: 65_536 }
  passes = 1000
  tuning = Tuning { ..each(Tuning {}, no_shortcuts), cycle_limit: passes * 64 * 65_536 }
  ending = ending_of(program, Machine { memory: [1] }, design, Int.max_value(), false, tuning)
  expect ending.fault is some(Fault { cause: :too_many_cycles, .. })
  expect passes <= ending.machine.scalars[0] <= 2 * passes
}

test "a run that has too many cycles doesn't blame its instruction_limit" {
  program = program_of("top: vload v0, 0, 0\nadd s0, s0, 1\nblt s0, 1000, top")
  tuning = Tuning { cycle_limit: 10_000 }
  ending = ending_of(program, Machine { memory: [1] }, Design {}, 9999, each(false, true), tuning)
  expect ending.fault is some(fault)
    and fault.cause == :too_many_cycles
    and "{fault}" == "instruction {fault.instruction}: the run took too many cycles to count"
}

// The proofs about timings are of a trace, so this is what carries them over to `run`.
test "a run has the same totals with a trace and without" (seed: Int) {
  var rng = random.new(seed)
  trial = loop_trial(edit rng, 40)
  (program, design, machine) = (trial.program(), trial.design, trial.machine)
  traced = ending_of(program, machine, design, 9999, true, no_shortcuts)
  untraced = ending_of(program, machine, design, 9999, false, eager_tuning(edit rng))
  expect untraced.machine == traced.machine and untraced.fault == traced.fault
  expect untraced.timeline?.report == traced.timeline?.report
}
