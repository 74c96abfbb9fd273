// Why a stretch's notes read back as what really ran.

part of runner

// What has run so far in a stretch, taken from the registers and not from the notes.
spec data Log {
  program: Program,
  notation: Notation,
  first: Int,
  length: Int,
  steps: List<Step> = [],
}

spec fn Log.before(self, n: Int) -> Step { @steps.get(n - 1) else step_before(@first, @length) }

spec fn Log.last(self) -> Step { @before(@steps.size) }

// An instruction's own access, reduced to its banks as the notes have it.
spec fn Log.step_of(self, at: Int, before: Registers, after: Registers, notes: u64) -> Step {
  needs = needs_at(all_needs_of(@program), at)
  plain = Step { at, needs, base: 0, stride: 0, length: after.length, noted: size_of(notes) }
  if needs.unit is not :memory { return plain }
  instruction = instructions_of(@program).get(at) else return plain
  (base, stride) = before.access(instruction)
  banks = @notation.banks
  Step {
    ..plain,
    base: base.floor_mod(banks),
    stride: if needs.fixed_stride is none { stride.floor_mod(banks) } else { stride },
  }
}

// No proof calls this. It supports README.md's promise that the banks are those of the addresses
// that were really used. The other proofs are of a step's base and stride, which `step_of` has
// reduced, and this says that those leave each element in the bank of its real address.
pub proof fn reducing_keeps_banks(base: Int, stride: Int, element: Int, banks: Int) {
  require banks > 0

  spec bank = (base + element * stride).floor_mod(banks)
  claim (base.floor_mod(banks) + element * stride).floor_mod(banks) == bank
  claim (base.floor_mod(banks) + element * stride.floor_mod(banks)).floor_mod(banks) == bank
}

spec fn Log.with_step(self, step: Step) -> Log { Log { ..self, steps: @steps + [step] } }

spec fn Log.with_run(
  self,
  at: Int,
  was_fused: Bool,
  before: Registers,
  after: Registers,
  notes: u64,
) -> Log {
  opaque

  log = @with_step(@step_of(at, before, after, notes))
  if not was_fused { return log }
  log
    .with_step(@step_of(at + 1, after, after, notes))
    .with_step(@step_of(at + 2, after, after, notes))
}

spec fn Log.is_spelled(self, notes: u64, length: Int) -> Bool {
  @last().noted == size_of(notes)
    and @last().length == length
    and are_steps_of(@program, @steps)
    and every n in 0..@steps.size { is_read(notes, @notation, @before(n), @steps[n]) }
}

spec fn is_read(notes: u64, notation: Notation, last: Step, step: Step) -> Bool {
  opaque

  0 <= last.noted <= step.noted <= size_of(notes)
    and step == read_step(notes, notation, last, step.at, step.needs)
}

// The steps go one after another, and back to the first after each lap.
spec fn Log.goes_round(self, lap: Int) -> Bool {
  every n, step in @steps {
    next = @before(n).at + 1
    step.at == (if next == @first + lap { @first } else { next })
      and (n >= lap or step.at == @first + n)
  }
}

spec fn Log.adds_to(self, before: Log) -> Bool { self == Log { ..before, steps: @steps } }

// Whether a lap of these instructions can begin. Any laps before it ran the whole of them.
spec fn Log.is_ready_for(
  self,
  program: Program,
  body: [Instruction],
  first: Int,
  notation: Notation,
  notes: u64,
  registers: Registers,
) -> Bool {
  @program == program
    and @first == first
    and @notation == notation
    and body.size > 0
    and is_part(body, instructions_of(@program), first)
    and (every instruction in body { not instruction.opcode.is_indexed() })
    and 1 <= notes <= notation.most_notes
    and @is_spelled(notes, registers.length)
    and @goes_round(body.size)
    and (@steps.is_empty() or (@steps.size >= body.size and @last().at + 1 == first + body.size))
}

// Whether this is the log `before` a lap, with that lap's first `done` instructions added.
spec fn Log.is_into_lap(
  self,
  before: Log,
  body: [Instruction],
  done: Int,
  notes: u64,
  registers: Registers,
) -> Bool {
  @adds_to(before)
    and 0 <= done <= body.size
    and @steps.size == before.steps.size + done
    and notes >= 1
    and @is_spelled(notes, registers.length)
    and @goes_round(body.size)
    and @last().at == if done == 0 { before.last().at } else { @first + done - 1 }
}

// Whether the recorder has stopped, after at least one instruction, or can go on with the next.
spec fn Log.leaves(self, recorder: Recorder, done: Int) -> Bool {
  if recorder.rest.is_empty() { return done > 0 and recorder.next >= 0 }
  recorder.skipped == 0
    and recorder.next == @first + done + recorder.rest.size
    and recorder.notes <= @notation.most_notes
    and is_part(recorder.rest, instructions_of(@program), @first + done)
}

// Whether it has the whole of a stretch, which has left these registers.
spec fn Log.is_of(self, stretch: Stretch, registers: Registers) -> Bool {
  @first == stretch.first
    and @steps.size == stretch.count > 0
    and stretch.lap > 0
    and @is_spelled(stretch.notes, registers.length)
    and @goes_round(stretch.lap)
}

spec fn is_part(piece: [Instruction], all: [Instruction], first: Int) -> Bool {
  0 <= first <= all.size - piece.size
    and every i, instruction in piece { instruction == all[first + i] }
}

proof fn logs_a_step(log: Log, step: Step, lap: Int, length: Int, old_notes: u64, notes: u64) {
  spec (next, longer) = (log.last().at + 1, log.with_step(step))

  require log.is_spelled(old_notes, length), log.goes_round(lap), lap > 0
  require keeps_notes(old_notes, notes), size_of(notes) >= size_of(old_notes)
  require is_read(notes, log.notation, log.last(), step),
    step.noted == size_of(notes),
    are_steps_of(log.program, [step])
  require step.at == if next == log.first + lap { log.first } else { next }

  claim longer.is_spelled(notes, step.length) and longer.goes_round(lap) and longer.last() == step

  prove every n in 0..log.steps.size { is_read(notes, log.notation, log.before(n), log.steps[n]) }
}

proof fn logs_what_ran(
  log: Log,
  at: Int,
  was_fused: Bool,
  lap: Int,
  before: Registers,
  after: Registers,
  old_notes: u64,
  notes: u64,
) {
  spec (instructions, next) = (instructions_of(log.program), log.last().at + 1)
  spec (longer, taken) =
    (log.with_run(at, was_fused, before, after, notes), if was_fused { 3 } else { 1 })

  require 0 <= at < instructions.size,
    old_notes >= 1,
    log.first <= at,
    at + taken <= log.first + lap
  require log.is_spelled(old_notes, before.length), log.goes_round(lap)
  require has_noted(before, after, instructions[at], old_notes, notes, log.notation)
  require instructions[at].opcode is :length or after.length == before.length
  require instructions[at].begins_fusion or not was_fused, not instructions[at].opcode.is_indexed()
  require at == if next == log.first + lap { log.first } else { next }

  claim longer.is_spelled(notes, after.length) and longer.goes_round(lap)
  claim longer == Log { ..log, steps: longer.steps } and longer.steps.size == log.steps.size + taken
  claim longer.last().at == at + taken - 1 and notes >= 1

  step = log.step_of(at, before, after, notes)
  prove is_timed_as(instructions[at], step.needs)
  prove is_read(notes, log.notation, log.last(), step)
  logs_a_step(log, step, lap, before.length, old_notes, notes)
  if was_fused {
    (scale, add) =
      (log.step_of(at + 1, after, after, notes), log.step_of(at + 2, after, after, notes))
    prove is_timed_as(instructions[at + 1], scale.needs)
      and is_timed_as(instructions[at + 2], add.needs)
    logs_a_step(log.with_step(step), scale, lap, after.length, notes, notes)
    logs_a_step(log.with_step(step).with_step(scale), add, lap, after.length, notes, notes)
  }
}

proof fn first_lap_ends(log: Log, lap: Int) {
  require log.goes_round(lap), log.steps.size <= lap
  claim log.goes_round(log.steps.size)
}

proof fn reads_back(log: Log, stretch: Stretch, length: Int, last: Int) {
  require log.is_spelled(stretch.notes, length),
    log.goes_round(stretch.lap),
    log.first == stretch.first
  require -1 <= last < log.steps.size
  decreases last + 1
  claim every n in 0..last + 1 {
    stretch.step(all_needs_of(log.program), log.notation, log.length, n) == log.steps[n]
  }

  if last >= 0 { reads_back(log, stretch, length, last - 1) }
}

proof fn safe_keeps_to_registers(
  program: Program,
  design: Design,
  steps: [Step],
  timings: [Timing],
) {
  require is_safe(steps, timings, design), are_steps_of(program, steps)
  claim keeps_to_registers(program, design, timings)

  prove every n, timing in timings {
    every m in 0..n {
      event_of(timing, steps[n].needs, 0, 0, none)
        .waits_for_registers(event_of(timings[m], steps[m].needs, 0, 0, none), design)
    }
  } by {
    addresses_are_ignored(step_event(steps[n], timing), step_event(steps[m], timings[m]), design)
  }
}

proof fn addresses_are_ignored(event: Event, earlier: Event, design: Design) {
  require event.follows(earlier, design)
  claim Event { ..event, base: 0, stride: 0, indexed: none }.waits_for_registers(
    Event { ..earlier, base: 0, stride: 0, indexed: none },
    design,
  )
}

proof fn is_in_range(log: Log, notes: u64, length: Int) {
  require log.is_spelled(notes, length)
  claim every n, step in log.steps { 0 <= step.noted <= size_of(notes) } by {
    prove is_read(notes, log.notation, log.before(n), step)
  }
}
