import chainvec { Columns, Design, Machine, Report, Trace }
import random
import ./helpers { program_of }
import ./plain_clock { PlainTiming, banks_of, plain_timings, reported }
import ./plain_machine { Ran, Write, apply, plain_run, slid_from, total_of, write_of }
import ./random_programs {
  Line, Trial, indexed_trial, line_of, loop_trial, random_design, random_loop, random_machine,
  random_program, sliding_trial, source_of,
}

data Sample { design: Design, before: Machine, after: Machine, history: List<Ran>, trace: Trace }

// A run that faults has no timings, so programs are drawn until one halts.
fn sample(seed: Int, is_loop: Bool = false) -> Sample {
  var rng = random.new(seed)
  design = random_design(edit rng)
  before = random_machine(edit rng)
  loop {
    lines = if is_loop { random_loop(edit rng, 12) } else { random_program(edit rng) }
    var plain = copy before, after = copy before
    expected = plain_run(lines, edit plain, if is_loop { 300 } else { 60 })
    if expected.fault is not none { continue }
    trace = chainvec.run_traced(program_of(source_of(lines)), edit after, design)
    expect after == plain
    return Sample { design, before, after, history: expected.history, trace }
  }
}

fn expect_plain_timings(run: Sample) {
  expected = plain_timings(run.history, run.design)
  expect expected == run.trace.timings.map(reported)
  expect run.trace.timings.map(timing => timing.instruction) == run.history.map(ran => ran.at)
  expect run.trace.report == Report {
    cycles: expected.map(timing => timing.finish).max() else 0,
    instructions: expected.size,
    chained: expected.count(timing => timing.is_chained),
    bank_delay: expected.sum(timing => timing.bank_delay),
  }
}

test "starts and ends are those found by trying every cycle" (seed: Int) {
  expect_plain_timings(sample(seed))
}

test "so are those of loops" (seed: Int) { expect_plain_timings(sample(seed, is_loop: true)) }

test "so are those of fixed programs, many of which chain and collide" {
  var chained = 0, delayed = 0
  for seed in 0..300 {
    run = sample(seed)
    expect_plain_timings(run)
    chained += run.trace.report.chained
    delayed += run.trace.timings.count(timing => timing.bank_delay > 0)
  }

  expect chained > 300 and delayed > 300
}

// The proofs begin below these two calls, so this is what checks that they pass their arguments on.
test "run and run_traced both keep to the caller's design and limit" (seed: Int) {
  var rng = random.new(seed)
  trial = loop_trial(edit rng, 6)
  Trial { lines, design, machine: before } = trial
  (program, limit) = (trial.program(), rng.below(250))
  var plain = copy before, traced = copy before, untraced = copy before
  expected = plain_run(lines, edit plain, limit)
  if expected.fault is some(fault) {
    expect chainvec.run_traced(program, edit traced, design, limit) fails fault
    expect chainvec.run(program, edit untraced, design, limit) fails fault
  } else {
    trace = chainvec.run_traced(program, edit traced, design, limit)
    expect_plain_timings(Sample { design, before, after: plain, history: expected.history, trace })
    expect chainvec.run(program, edit untraced, design, limit) == trace.report
  }

  expect traced == plain and untraced == plain
}

// The names and the cycles are the plain machine's and the plain clock's, and not the trace's.
fn expect_plain_chart(run: Sample, chart: Str, positions: [Int]) {
  expected = plain_timings(run.history, run.design)
  lines = chart.lines()
  expect lines.size == if positions.is_empty() { 0 } else { positions.size + 1 }
  for n, position in positions {
    (name, rest) = lines[n + 1].cut_text("  ")
    expect name == source_of([run.history[position].line]).trim()
    expect (rest else "").words().list() is [start, end, ..]
      and start.to_int() == expected[position].start
      and end.to_int() == expected[position].end
  }
}

test "each line of a chart names the instruction that had its timing" (seed: Int, picks: List<u8>) {
  run = sample(seed, is_loop: each(false, true))
  size = run.history.size
  expect_plain_chart(run, chainvec.chart(run.trace), List.filled_by(size, n => n))

  // These come in any order, and may repeat.
  chosen = picks.map(pick => Int(pick) % size)
  expect_plain_chart(run, chainvec.chart(run.trace, only: chosen), chosen)
}

test "any two numbers give the trace's positions between them, which can be charted" (
  seed: Int,
  near: (i8, i8),
  far: (Int, Int),
  columns: Columns,
) {
  run = sample(seed, is_loop: each(false, true))
  (from, to) = (each(Int(near.0), far.0), each(Int(near.1), far.1))
  expected = List.filled_by(run.history.size, n => n).filter(n => from <= n < to)
  positions = run.trace.positions_between(from, to)
  expect positions == expected
  expect_plain_chart(run, chainvec.chart(run.trace, columns, only: positions), expected)
}

// The tests below don't look at the timing rules. They take the cycles that were reported, and ask
// whether real hardware could have kept to them.

fn expect_no_collision(run: Sample) {
  var accesses = List<(Int, Int)>(), entries = Set<(Int, Int)>()
  for n, timing in run.trace.timings {
    for i, bank in banks_of(run.history[n], run.design) {
      if bank is some(used) { accesses.push((used, timing.cycle_of(i))) }
    }

    for i in 0..timing.length {
      entry = (Int(timing.unit), timing.cycle_of(i))
      expect not entries.has(entry)
      entries.add(entry)
    }
  }

  accesses.sort()
  for i in 1..accesses.size {
    (bank, cycle) = accesses[i]
    (bank_before, cycle_before) = accesses[i - 1]
    expect bank != bank_before or cycle - cycle_before >= run.design.bank_busy_cycles
  }
}

// Steps every element through every cycle. Each reads whatever is in its registers as it enters its
// unit, and its result lands a latency later, so one that comes too early reads a stale value.
fn replayed(run: Sample) -> Machine {
  timings = run.trace.timings
  var machine = copy run.before, in_flight = Map<Int, List<Write>>()
  var scalars_seen = List.filled(timings.size, [0; 16])
  var written = List.filled(timings.size, List<Write>())
  var kept = List.filled(timings.size, List<Int>())
  for cycle in 0..=run.trace.report.cycles {
    for write in in_flight.swap_remove(cycle) else [] { apply(write, edit machine) }
    for n, timing in timings {
      if cycle < timing.start or cycle > timing.end { continue }
      if cycle == timing.start { scalars_seen[n] = machine.scalars }
      (ran, line) = (run.history[n], run.history[n].line)
      for i in 0..timing.length {
        if timing.cycle_of(i) != cycle { continue }
        var found = write_of(ran, i, scalars_seen[n], machine)

        // A slide onto itself keeps each old value as its turn comes, since it's about to be lost.
        if line.name == "vslide" and line.arguments is [:v(to), :v(source), _] and to == source {
          kept[n].push(machine.vectors[to][i])
          if found is not none and slid_from(ran, i) is some(from) and from < i {
            found = :element(to, i, kept[n][from])
          }
        }

        write = found else continue
        written[n].push(write)
        if write is :word(_, _) {
          apply(write, edit machine)  // A bank serves its accesses in order.
        } else {
          in_flight.get_or_insert(cycle + timing.latency, []).push(write)
        }
      }

      if cycle == timing.end {
        in_flight.get_or_insert(timing.finish(), []).append(total_of(line, written[n]))
      }
    }
  }

  Machine { ..machine, length: run.after.length }
}

test "no bank or unit takes an element while it's busy" (seed: Int) {
  expect_no_collision(sample(seed))
}

test "no element is used before it's produced, or overwritten before it's used" (seed: Int) {
  run = sample(seed)
  expect replayed(run) == run.after
}

test "nor in fixed programs" {
  for seed in 300..600 {
    run = sample(seed)
    expect_no_collision(run)
    expect replayed(run) == run.after
  }
}

test "gathers and scatters among slow rows have the plain timings, and are safe" (seed: Int) {
  var rng = random.new(seed)
  expect_plain_and_safe(indexed_trial(edit rng, 3))
}

fn check_sliding_loop(seed: Int) {
  var rng = random.new(seed)
  expect_plain_and_safe(sliding_trial(edit rng, 2))
}

test "so do slides among them" (seed: Int) { check_sliding_loop(seed) }

test "so do fixed loops with slides" { check_sliding_loop(each(0..500)) }

fn timings_of(take trial: Trial) -> List<PlainTiming> {
  chainvec.run_traced(trial.program(), edit trial.machine, trial.design).timings.map(reported)
}

// With n below 0 a slide has no wait of its own, so any difference is in what it holds up. No
// element is on in m7, so both programs go on with the same indexes and masks.
fn compare_with_moves(seed: Int) {
  var rng = random.new(seed)
  var slides = sliding_trial(edit rng, 2)
  slides.machine.masks[7] = 0
  var moves = copy slides
  for at, line in copy slides.lines {
    if line.name == "vslide" and line.arguments is [_, own, :number(places)] and places < 0 {
      slides.lines[at] = Line { name: "vslide", arguments: [own, own, :number(places)], mask: 7 }
      moves.lines[at] = Line { name: "vmove", arguments: [own, own], mask: 7 }
    }
  }

  expect timings_of(slides) == timings_of(moves)
}

test "a slide onto its own register holds up only what a move would" (seed: Int) {
  compare_with_moves(seed)
}

test "so does one in fixed loops" { compare_with_moves(each(0..300)) }

// Random loops seldom have a bank put off a load while it's behind a slow slide.
test "so does a load that waits for both a slide and a bank" {
  (places, address, stride) = (each(-5..0), each(0..4), each(1, 2))
  design = Design { banks: 4, bank_busy_cycles: each(5, 9), memory_latency: each(6, 20, 33) }
  lines: List<Line> = [
    line_of("vload", [:v(1), :number(0), :number(0)]),
    line_of("vslide", [:v(2), :v(1), :number(places)]),
    line_of("vstore", [:v(3), :number(0), :number(each(0, 1, 2))]),
    line_of("vload", [:v(1), :number(address), :number(stride)]),
  ]

  machine = Machine { memory: List.filled_by(64, a => a), length: 6 }
  expect_plain_and_safe(Trial { lines, design, machine })
}

fn expect_plain_and_safe(trial: Trial) {
  Trial { lines, design, machine: before } = trial
  var plain = copy before, after = copy before
  expected = plain_run(lines, edit plain, 999)
  trace = chainvec.run_traced(trial.program(), edit after, design)
  expect after == plain and expected.fault is none

  run = Sample { design, before, after, history: expected.history, trace }
  expect_plain_timings(run)
  expect_no_collision(run)
  expect replayed(run) == after
}

test "the largest settings don't overflow" {
  most = 65_536
  design = Design { banks: most, bank_busy_cycles: most, memory_latency: most }
  var machine = Machine { memory: [1] }
  program = program_of("vload v0, 0, 0\nvload v1, 9223372036854775807, -9223372036854775807 if m0")
  expect chainvec.run(program, edit machine, design).cycles == 64 * most + 62 + most
}
