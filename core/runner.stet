// Runs a program a stretch at a time, working out first its effects and then its timings.

part proofs/runner

import ./clock { Clock, Timeline }
import ./design { Design }
import ./fault { Fault }
import ./machine { Machine, Registers, execute, has_noted, is_access_of, is_unchanged }
import ./memory { Memory }
import ./needs { Needs, needs_at }
import ./program {
  Instruction, Program, all_needs_of, has_opcode, instructions_of, is_timed_as, next_indexed_of,
}
import ./rows { max_length }
import ./schedule { Event }
import ./stretch {
  Notation, Recorder, Step, Stretch, keeps_notes, max_stretch, read_step, size_of, step_before,
}
import ./timer { event_of, is_safe, step_event }
import ./timing { Timing }
import ./tuning { Tuning }

pub simd fn run(
  program: Program,
  edit machine: Machine,
  design: Design,
  instruction_limit: Int,
  is_traced: Bool,
  tuning: Tuning = Tuning {},
) -> Timeline fails Fault {
  claim never panics
  claim terminates

  // These hold of the caller's machine over a whole run, even one that faults.
  claim machine.memory.size == old machine.memory.size
  claim has_opcode(program, :store)
    or has_opcode(program, :vstore)
    or has_opcode(program, :vscatter)
    or machine.memory == old machine.memory
  claim has_opcode(program, :length) or every element in (old machine).length..max_length {
    machine.has_element_of(old machine, element)
  }

  // In a trace, each instruction waits for the registers of all those that ran before it.
  claim if succeeds and is_traced {
    result.timings.size == result.report.instructions
      and keeps_to_registers(program, design, result.timings)
  }

  var registers = Registers.of(machine)
  var clock =
    Clock.new(proof_only(all_needs_of(program)), design, machine.length, is_traced, tuning)
  var memory = Memory.new(machine.memory.take(), tuning)
  var fault: Fault? = none

  // The run starts from just what the caller gave it.
  prove registers.are_those_of(old machine) and memory.is_list(old machine.memory)
  run_stretches(program, edit registers, edit memory, edit clock, instruction_limit) catch e {
    fault = e
  }

  // The memo was exact all along, so each timing that was looked up is the one that's worked out.
  prove clock.has_exact_memo()

  spec last_memory = memory
  registers.write_to(edit machine)
  machine.memory = memory.into_words()

  // The caller gets just what the last instruction left, whether or not that one faulted.
  prove registers.are_those_of(machine) and last_memory.is_list(machine.memory)
  if fault is some(e) { fail e }

  // The clock's steps have the banks of the addresses that were really used, so none collides.
  spec steps = clock.steps
  timeline = clock.into_timeline()
  prove if is_traced { is_safe(steps, timeline.timings, design) }
  proof if is_traced {
    safe_keeps_to_registers(program, design, steps, timeline.timings)
  }

  timeline
}

inline fn run_stretches(
  program: Program,
  edit registers: Registers,
  edit memory: Memory,
  edit clock: Clock,
  instruction_limit: Int,
) fails Fault {
  proved require is_in_step(clock, program, registers) and clock.steps.is_empty()
  claim never panics
  claim keeps_the_rest(program, old registers, registers, old memory, memory)
  claim clock.design == old clock.design and clock.is_traced == old clock.is_traced
  claim if succeeds { is_in_step(clock, program, registers) }
  claim if (old clock).has_exact_memo() { clock.has_exact_memo() }

  // A run never passes its limit, and only blames it once it's used up.
  claim clock.instructions() <= max(instruction_limit, 0)
  claim if fails Fault { cause: :limit_reached, .. } { clock.instructions() >= instruction_limit }

  instructions = instructions_of(program)
  var at = 0
  while at < instructions.size {
    invariant keeps_the_rest(program, old registers, registers, old memory, memory)
    invariant is_in_step(clock, program, registers) and at >= 0
    invariant clock.design == old clock.design and clock.is_traced == old clock.is_traced
    decreases instruction_limit - clock.instructions()

    if clock.instructions() >= instruction_limit {
      fail Fault { instruction: at, cause: :limit_reached }
    }

    if clock.is_full() { fail Fault { instruction: at, cause: :too_many_cycles } }

    end = next_indexed_of(program)[at]
    if end == at {
      run_indexed(program, at, edit registers, edit memory, edit clock)
      at += 1
      continue
    }

    first = at
    allowed = min(instruction_limit - clock.instructions(), max_stretch)
    var lap = instructions[first..min(first + allowed, end)]
    prove every between in first..end { not instructions[between].opcode.is_indexed() }
    var recorder = Recorder { rest: lap }, count = 0, most_notes: u64 = 0

    // The log is for the proof, and isn't compiled. It has what really ran in this stretch.
    spec var log = Log {
      program,
      notation: clock.notation,
      first,
      length: registers.length,
      steps: [],
    }

    spec start = log
    loop {
      invariant keeps_the_rest(program, old registers, registers, old memory, memory)
      invariant is_part(lap, instructions, first) and recorder.rest == lap and recorder.skipped == 0
      invariant 0 <= count and 0 < lap.size <= allowed - count and first + lap.size <= end
      invariant 1 <= recorder.notes <= clock.notation.most_notes
        and most_notes <= clock.notation.most_notes
      invariant log == Log { ..start, steps: log.steps } and log.steps.size == count
      invariant log.is_spelled(recorder.notes, registers.length) and log.goes_round(lap.size)
      invariant count == 0 or (count >= lap.size and log.last().at + 1 == first + lap.size)
      decreases allowed - count

      while recorder.rest.first() is some(instruction) {
        spec done = lap.size - recorder.rest.size - recorder.skipped

        invariant keeps_the_rest(program, old registers, registers, old memory, memory)
        invariant done >= 0 and recorder.notes >= 1 and (done > 0 or not recorder.rest.is_empty())
        invariant recorder.rest.is_empty()
          or (recorder.skipped == 0
            and recorder.notes <= clock.notation.most_notes
            and is_part(recorder.rest, instructions, first + done))
        invariant log == Log { ..start, steps: log.steps } and log.steps.size == count + done
        invariant log.is_spelled(recorder.notes, registers.length) and log.goes_round(lap.size)
        invariant log.last().at + 1 == first + if done == 0 and count > 0 { lap.size } else { done }
        decreases recorder.rest.size

        prove instruction == instructions[first + done] and first + done < end
        recorder.rest = recorder.rest[1..]
        spec (before, notes) = (registers, recorder.notes)
        execute(
          edit registers,
          edit memory,
          instruction,
          edit recorder,
          clock.notation,
        ) catch trap {
          at = first + lap.size - recorder.rest.size - 1
          fail Fault { instruction: at, cause: trap.cause, element: trap.element }
        }

        spec ran_chain = lap.size - recorder.rest.size - recorder.skipped == done + 3
        proof logs_what_ran(
          log,
          first + done,
          ran_chain,
          lap.size,
          before,
          registers,
          notes,
          recorder.notes,
        )
        spec log = log.with_run(first + done, ran_chain, before, registers, recorder.notes)
      }

      ran = lap.size - recorder.skipped
      at = first + ran
      if count == 0 {
        proof first_lap_ends(log, lap.size)
        (lap, most_notes) = (lap[..ran], clock.notation.most_notes_before_lap(recorder.notes))
      }

      count += ran
      if recorder.exit != :jump(first)
          or ran != lap.size
          or recorder.notes > most_notes
          or count + ran > allowed {
        break
      }

      recorder = Recorder { rest: lap, notes: recorder.notes }
    }

    stretch = Stretch { first, lap: u8(lap.size), count: u8(count), notes: recorder.notes }

    // The notes read back as the very instructions, banks and lengths that ran.
    prove stretch.steps(all_needs_of(program), clock.notation, log.length) == log.steps by {
      reads_back(log, stretch, registers.length, count - 1)
    }

    proof is_in_range(log, stretch.notes, registers.length)
    clock.advance(all_needs_of(program), stretch)
    match recorder.exit {
      :next_instruction => {}
      :jump(target) => at = target
      :halt => return
    }
  }
}

fn run_indexed(
  program: Program,
  at: Size,
  edit registers: Registers,
  edit memory: Memory,
  edit clock: Clock,
) fails Fault {
  proved require at < instructions_of(program).size
    and instructions_of(program)[at].opcode.is_indexed()
  proved require is_in_step(clock, program, registers) and not clock.is_full()
  claim never panics
  claim keeps_the_rest(program, old registers, registers, old memory, memory)
  claim clock.design == old clock.design and clock.is_traced == old clock.is_traced
  claim clock.instructions() == (old clock).instructions() + Int(succeeds)
  claim never fails Fault { cause: :limit_reached, .. }
  claim is_in_step(clock, program, registers)
  claim if (old clock).has_exact_memo() { clock.has_exact_memo() }

  // The clock's step has the addresses and the mask that the instruction found.
  claim if succeeds {
    clock.steps.last() is some(Step { indexed: some(access), .. })
      and is_access_of(access, old registers, instructions_of(program)[at])
  }

  instruction = instructions_of(program)[at]
  access = registers.indexed_access(instruction)  // A gather may overwrite its indexes.
  var recorder = Recorder { rest: [] }            // It's in no stretch, and records nothing.
  execute(edit registers, edit memory, instruction, edit recorder, clock.notation) catch trap {
    fail Fault { instruction: at, cause: trap.cause, element: trap.element }
  }

  clock.advance_indexed(at, all_needs_of(program)[at], access)
}

// The claims above are written in these terms.

pub spec fn keeps_to_registers(program: Program, design: Design, timings: [Timing]) -> Bool {
  needs = all_needs_of(program)
  every n, timing in timings {
    event = event_of(timing, needs_at(needs, timing.instruction), 0, 0, none)
    0 <= timing.instruction < needs.size and every m in 0..n {
      earlier = event_of(timings[m], needs_at(needs, timings[m].instruction), 0, 0, none)
      event.waits_for_registers(earlier, design)
    }
  }
}

spec fn is_in_step(clock: Clock, program: Program, registers: Registers) -> Bool {
  clock.all_needs == all_needs_of(program)
    and clock.notation.banks == clock.design.banks
    and clock.now().length == registers.length
    and clock.steps.size == clock.instructions()
    and are_steps_of(program, clock.steps)
}

spec fn are_steps_of(program: Program, steps: [Step]) -> Bool {
  needs = all_needs_of(program)
  every step in steps {
    0 <= step.at < needs.size
      and 0 <= step.length <= max_length
      and step.needs == needs_at(needs, step.at)
  }
}

// What a program has no instruction for changing stays as it was.
spec fn keeps_the_rest(
  program: Program,
  old_registers: Registers,
  registers: Registers,
  old_memory: Memory,
  memory: Memory,
) -> Bool {
  stores =
    has_opcode(program, :store) or has_opcode(program, :vstore) or has_opcode(program, :vscatter)
  keeps_length = registers.length == old_registers.length
    and every element in registers.length..max_length {
      is_unchanged(old_registers, registers, element)
    }

  memory.size() == old_memory.size()
    and (stores or memory.has_words_of(old_memory))
    and (has_opcode(program, :length) or keeps_length)
}
