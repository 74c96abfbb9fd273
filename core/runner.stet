// Runs a program a stretch at a time, working out first its effects and then its timings.

part proofs/runner

import ./clock { Clock, Timeline }
import ./design { Design }
import ./fault { Fault }
import ./machine { Machine, Registers, execute, has_noted, is_access_of, is_unchanged }
import ./memory { Memory }
import ./needs { needs_at }
import ./program {
  Instruction, Program, all_needs_of, has_opcode, instructions_of, is_timed_as, next_indexed_of,
}
import ./rows { max_length }
import ./schedule { Event }
import ./stretch {
  Notation, Recorder, Step, Stretch, keeps_notes, max_stretch, no_notes, read_step, size_of,
  step_before,
}
import ./timer { event_of, is_safe, step_event }
import ./timing { Timing }
import ./tuning { Tuning }

pub simd fn run(
  program: Program,
  edit machine: Machine,
  design: Design,
  instruction_limit: Int,
  is_traced: Bool,
  tuning: Tuning = Tuning {},
) -> Timeline fails Fault {
  claim never panics
  claim terminates

  // These hold of the caller's machine over a whole run, even one that faults.
  claim machine.memory.size == old machine.memory.size
  claim has_opcode(program, :store)
    or has_opcode(program, :vstore)
    or has_opcode(program, :vscatter)
    or machine.memory == old machine.memory
  claim has_opcode(program, :length) or every element in (old machine).length..max_length {
    machine.has_element_of(old machine, element)
  }

  // In a trace, each instruction waits for the registers of all those that ran before it.
  claim if succeeds and is_traced {
    result.timings.size == result.report.instructions
      and keeps_to_registers(program, design, result.timings)
  }

  var registers = Registers.of(machine)
  var clock =
    Clock.new(proof_only(all_needs_of(program)), design, machine.length, is_traced, tuning)
  var memory = Memory.new(machine.memory.take(), tuning)
  var fault: Fault? = none

  // The run starts from just what the caller gave it.
  prove registers.are_those_of(old machine) and memory.is_list(old machine.memory)
  run_stretches(program, edit registers, edit memory, edit clock, instruction_limit) catch e {
    fault = e
  }

  // The memo was exact all along, so each timing that was looked up is the one that's worked out.
  prove clock.has_exact_memo()

  spec last_memory = memory
  registers.write_to(edit machine)
  machine.memory = memory.into_words()

  // The caller gets just what the last instruction left, whether or not that one faulted.
  prove registers.are_those_of(machine) and last_memory.is_list(machine.memory)
  if fault is some(e) { fail e }

  spec steps = clock.steps
  timeline = clock.into_timeline()

  // The clock's steps have the banks of the addresses that were really used, so none collides.
  prove if is_traced { is_safe(steps, timeline.timings, design) }
  proof if is_traced {
    safe_keeps_to_registers(program, design, steps, timeline.timings)
  }

  timeline
}

inline fn run_stretches(
  program: Program,
  edit registers: Registers,
  edit memory: Memory,
  edit clock: Clock,
  instruction_limit: Int,
) fails Fault {
  proved require is_in_step(clock, program, registers) and clock.steps.is_empty()
  claim never panics
  claim keeps_the_rest(program, old registers, registers, old memory, memory)
  claim carries_on(old clock, clock)
  claim if succeeds { is_in_step(clock, program, registers) }

  // A run never passes its limit, and only blames it once it's used up.
  claim clock.instructions() <= max(instruction_limit, 0)
  claim if fails Fault { cause: :limit_reached, .. } { clock.instructions() >= instruction_limit }

  var at = 0
  while at < instructions_of(program).size {
    invariant is_in_step(clock, program, registers) and carries_on(old clock, clock) and at >= 0
    decreases instruction_limit - clock.instructions()

    if clock.instructions() >= instruction_limit {
      fail Fault { instruction: at, cause: :limit_reached }
    }

    if clock.is_full() { fail Fault { instruction: at, cause: :too_many_cycles } }

    if next_indexed_of(program)[at] == at {
      run_indexed(program, at, edit registers, edit memory, edit clock)
      at += 1
    } else {
      allowed = min(instruction_limit - clock.instructions(), max_stretch)
      at = run_stretch(program, at, allowed, edit registers, edit memory, edit clock)
    }
  }
}

// Runs and times a stretch of at most `allowed` instructions, and returns where the run goes next.
inline fn run_stretch(
  program: Program,
  first: Size,
  allowed: Int,
  edit registers: Registers,
  edit memory: Memory,
  edit clock: Clock,
) -> Int fails Fault {
  proved require first < instructions_of(program).size and first < next_indexed_of(program)[first]
  proved require 0 < allowed <= max_stretch
  proved require is_in_step(clock, program, registers) and not clock.is_full()
  claim never panics
  claim keeps_the_rest(program, old registers, registers, old memory, memory)
  claim carries_on(old clock, clock)
  claim clock.instructions() <= (old clock).instructions() + allowed
  claim never fails Fault { cause: :limit_reached, .. }
  claim if succeeds {
    is_in_step(clock, program, registers)
      and clock.instructions() > (old clock).instructions()
      and result >= 0
  }

  // The log is for the proof, and isn't compiled. It has what really ran in this stretch.
  var log: ProofOnly<Log> =
    proof_only(Log { program, notation: clock.notation, first, length: registers.length })
  end = min(first + allowed, next_indexed_of(program)[first])
  ahead = instructions_of(program)[first..end]
  (stretch, next) =
    run_laps(program, ahead, first, allowed, clock, edit registers, edit memory, edit log)

  // The notes read back as the very instructions, banks and lengths that ran.
  prove stretch.steps(all_needs_of(program), clock.notation, log.length) == log.steps by {
    reads_back(log, stretch, registers.length, stretch.count - 1)
  }

  proof is_in_range(log, stretch.notes, registers.length)
  clock.advance(all_needs_of(program), stretch)
  next
}

// Runs the instructions that are ahead of `first`, up to a jump. If that goes back to `first`, it
// runs more laps of them, so that one lookup in the memo times them all. It also returns where the
// run goes next.
inline fn run_laps(
  program: Program,
  ahead: [Instruction],
  first: Size,
  allowed: Int,
  clock: Clock,
  edit registers: Registers,
  edit memory: Memory,
  edit log: ProofOnly<Log>,
) -> (Stretch, Int) fails Fault {
  proved require ahead.size <= allowed <= max_stretch and log.steps.is_empty()
  proved require log.is_ready_for(program, ahead, first, clock.notation, no_notes, registers)
  claim never panics
  claim keeps_the_rest(program, old registers, registers, old memory, memory)
  claim never fails Fault { cause: :limit_reached, .. }
  claim if succeeds {
    (stretch, next) = result
    log.adds_to(old log)
      and log.is_of(stretch, registers)
      and stretch.count <= allowed
      and next >= 0
  }

  var body = ahead, count = 0, notes = no_notes, most_notes: u64 = 0
  loop {
    invariant log.adds_to(old log)
      and log.is_ready_for(program, body, first, clock.notation, notes, registers)
    invariant count == log.steps.size and body.size <= min(ahead.size, allowed - count)
    invariant most_notes <= clock.notation.most_notes
    decreases allowed - count

    lap = run_lap(program, body, first, clock, notes, edit registers, edit memory, edit log)
    if count == 0 {
      // The first lap shows how long the loop is, and how much it notes.
      proof first_lap_ends(log, body.size)
      (body, most_notes) = (body[..lap.size], clock.notation.most_notes_before_lap(lap.notes))
    }

    (count, notes) = (count + lap.size, lap.notes)
    goes_round = lap.next == first and lap.size == body.size
    if not goes_round or notes > most_notes or count + lap.size > allowed {
      return (Stretch { first, lap: u8(body.size), count: u8(count), notes }, lap.next)
    }
  }
}

// How many instructions ran in a lap, where the run goes next, and its stretch's notes by then.
data Lap { size: Int, next: Int, notes: u64 }

// Runs some instructions once, from number `first`. It stops early at a jump, or if the notes fill.
// It only needs the clock's notation, but a copy of that would crowd the host's registers.
inline fn run_lap(
  program: Program,
  body: [Instruction],
  first: Size,
  clock: Clock,
  notes: u64,
  edit registers: Registers,
  edit memory: Memory,
  edit log: ProofOnly<Log>,
) -> Lap fails Fault {
  proved require log.is_ready_for(program, body, first, clock.notation, notes, registers)
  claim never panics
  claim keeps_the_rest(program, old registers, registers, old memory, memory)
  claim never fails Fault { cause: :limit_reached, .. }
  claim if succeeds {
    result.size > 0
      and log.is_into_lap(old log, body, result.size, result.notes, registers)
      and result.next >= 0
  }

  program_size = instructions_of(program).size
  var recorder = Recorder { rest: body, next: first + body.size, program_size, notes }
  while recorder.rest.first() is some(instruction) {
    spec done = body.size - recorder.rest.size - recorder.skipped

    invariant keeps_the_rest(program, old registers, registers, old memory, memory)
    invariant log.is_into_lap(old log, body, done, recorder.notes, registers)
    invariant log.leaves(recorder, done)
    decreases recorder.rest.size

    prove instruction == body[done]
    recorder.rest = recorder.rest[1..]
    spec (before, old_notes) = (registers, recorder.notes)
    execute(edit registers, edit memory, instruction, edit recorder, clock.notation) catch trap {
      fail trap.at(first + body.size - recorder.rest.size - 1)
    }

    spec (at, was_fused) =
      (first + done, body.size - recorder.rest.size - recorder.skipped == done + 3)
    proof logs_what_ran(log, at, was_fused, body.size, before, registers, old_notes, recorder.notes)
    log = proof_only(log.with_run(at, was_fused, before, registers, recorder.notes))
  }

  Lap { size: body.size - recorder.skipped, next: recorder.next, notes: recorder.notes }
}

// Runs and times a gather or a scatter, which is in no stretch.
fn run_indexed(
  program: Program,
  at: Size,
  edit registers: Registers,
  edit memory: Memory,
  edit clock: Clock,
) fails Fault {
  proved require at < instructions_of(program).size
    and instructions_of(program)[at].opcode.is_indexed()
  proved require is_in_step(clock, program, registers) and not clock.is_full()
  claim never panics
  claim keeps_the_rest(program, old registers, registers, old memory, memory)
  claim carries_on(old clock, clock)
  claim clock.instructions() == (old clock).instructions() + Int(succeeds)
  claim never fails Fault { cause: :limit_reached, .. }
  claim is_in_step(clock, program, registers)

  // The clock's step has the addresses and the mask that the instruction found.
  claim if succeeds {
    clock.steps.last() is some(Step { indexed: some(access), .. })
      and is_access_of(access, old registers, instructions_of(program)[at])
  }

  instruction = instructions_of(program)[at]
  access = registers.indexed_access(instruction)  // A gather may overwrite its indexes.
  var recorder = Recorder { rest: [] }            // This stays empty.
  execute(edit registers, edit memory, instruction, edit recorder, clock.notation) catch trap {
    fail trap.at(at)
  }

  clock.advance_indexed(at, all_needs_of(program)[at], access)
}

// The claims above are written in these terms.

pub spec fn keeps_to_registers(program: Program, design: Design, timings: [Timing]) -> Bool {
  needs = all_needs_of(program)
  every n, timing in timings {
    event = event_of(timing, needs_at(needs, timing.instruction), 0, 0, none)
    0 <= timing.instruction < needs.size and every m in 0..n {
      earlier = event_of(timings[m], needs_at(needs, timings[m].instruction), 0, 0, none)
      event.waits_for_registers(earlier, design)
    }
  }
}

spec fn is_in_step(clock: Clock, program: Program, registers: Registers) -> Bool {
  clock.all_needs == all_needs_of(program)
    and clock.notation.banks == clock.design.banks
    and clock.now().length == registers.length
    and clock.steps.size == clock.instructions()
    and are_steps_of(program, clock.steps)
}

// Whether the clock is still the same run's, and its memo is still exact if it was.
spec fn carries_on(before: Clock, after: Clock) -> Bool {
  after.design == before.design
    and after.is_traced == before.is_traced
    and (after.has_exact_memo() or not before.has_exact_memo())
}

spec fn are_steps_of(program: Program, steps: [Step]) -> Bool {
  needs = all_needs_of(program)
  every step in steps {
    0 <= step.at < needs.size
      and 0 <= step.length <= max_length
      and step.needs == needs_at(needs, step.at)
  }
}

// What a program has no instruction for changing stays as it was.
spec fn keeps_the_rest(
  program: Program,
  old_registers: Registers,
  registers: Registers,
  old_memory: Memory,
  memory: Memory,
) -> Bool {
  stores =
    has_opcode(program, :store) or has_opcode(program, :vstore) or has_opcode(program, :vscatter)
  keeps_length = registers.length == old_registers.length
    and every element in registers.length..max_length {
      is_unchanged(old_registers, registers, element)
    }

  memory.size() == old_memory.size()
    and (stores or memory.has_words_of(old_memory))
    and (has_opcode(program, :length) or keeps_length)
}
