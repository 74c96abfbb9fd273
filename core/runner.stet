// Runs a program a stretch at a time, working out first its effects and then its timings.

import ./clock { Clock, Trace }
import ./design { Design }
import ./fault { Fault }
import ./machine { Machine, Registers, execute, is_unchanged }
import ./memory { Memory }
import ./program { Instruction, Program, all_needs_of, has_opcode, instructions_of }
import ./rows { max_length }
import ./stretch { Recorder, Stretch, max_stretch }
import ./tuning { Tuning }

pub simd fn run(
  program: Program,
  edit machine: Machine,
  design: Design,
  instruction_limit: Int,
  is_traced: Bool,
  tuning: Tuning = Tuning {},
) -> Trace fails Fault {
  // These hold of the caller's machine over a whole run, even one that faults.
  claim machine.memory.size == old machine.memory.size
  claim has_opcode(program, :store)
    or has_opcode(program, :vstore)
    or machine.memory == old machine.memory
  claim has_opcode(program, :length) or every element in (old machine).length..max_length {
    machine.has_element_of(old machine, element)
  }

  var registers = Registers.of(machine)
  var clock =
    Clock.new(proof_only(all_needs_of(program)), design, machine.length, is_traced, tuning)
  var memory = Memory.new(machine.memory.take(), tuning)
  var fault: Fault? = none

  // The run starts from just what the caller gave it.
  prove registers.are_those_of(old machine) and memory.is_list(old machine.memory)
  run_stretches(program, edit registers, edit memory, edit clock, instruction_limit) catch e {
    fault = e
  }

  spec last_memory = memory
  registers.write_to(edit machine)
  machine.memory = memory.into_words()

  // The caller gets just what the last instruction left, whether or not that one faulted.
  prove registers.are_those_of(machine) and last_memory.is_list(machine.memory)
  if fault is some(e) { fail e }
  clock.into_trace()
}

inline fn run_stretches(
  program: Program,
  edit registers: Registers,
  edit memory: Memory,
  edit clock: Clock,
  instruction_limit: Int,
) fails Fault {
  proved require clock.all_needs == all_needs_of(program)
  claim keeps_the_rest(program, old registers, registers, old memory, memory)

  instructions = instructions_of(program)
  var at: Size = 0
  while at < instructions.size {
    invariant keeps_the_rest(program, old registers, registers, old memory, memory)
    invariant clock.all_needs == all_needs_of(program)
    decreases instruction_limit - clock.instructions

    if clock.instructions >= instruction_limit {
      fail Fault { instruction: at, cause: :limit_reached }
    }

    first = at
    allowed = min(instruction_limit - clock.instructions, max_stretch)
    var lap = instructions[first..min(first + allowed, instructions.size)]
    var recorder = Recorder { rest: lap }, count = 0, room: u64 = 0
    loop {
      invariant keeps_the_rest(program, old registers, registers, old memory, memory)
      invariant is_part(lap, instructions, first) and recorder.rest == lap

      while recorder.rest.first() is some(instruction) {
        invariant keeps_the_rest(program, old registers, registers, old memory, memory)
        invariant recorder.rest.size <= lap.size
        invariant is_part(recorder.rest, instructions, first + lap.size - recorder.rest.size)

        recorder.rest = recorder.rest[1..]
        execute(
          edit registers,
          edit memory,
          instruction,
          edit recorder,
          clock.notation,
        ) catch trap {
          at = first + lap.size - recorder.rest.size - 1
          fail Fault { instruction: at, cause: trap.cause, element: trap.element }
        }
      }

      ran = lap.size - recorder.skipped
      at = first + ran
      if count == 0 {
        (lap, room) = (lap[..ran], recorder.room_for_lap(clock.notation))
      }

      count += ran
      if recorder.target != first
          or ran != lap.size
          or recorder.notes > room
          or count + ran > allowed {
        break
      }

      recorder = Recorder { rest: lap, notes: recorder.notes }
    }

    clock.advance(all_needs_of(program), Stretch {
      first,
      lap: u8(lap.size),
      count: u8(count),
      notes: recorder.notes,
    })

    if recorder.target >= 0 { at = recorder.target }
  }
}

// What a program has no instruction for changing stays as it was.
spec fn keeps_the_rest(
  program: Program,
  old_registers: Registers,
  registers: Registers,
  old_memory: Memory,
  memory: Memory,
) -> Bool {
  stores = has_opcode(program, :store) or has_opcode(program, :vstore)
  keeps_length = registers.length == old_registers.length
    and every element in registers.length..max_length {
      is_unchanged(old_registers, registers, element)
    }

  memory.size() == old_memory.size()
    and (stores or memory.has_words_of(old_memory))
    and (has_opcode(program, :length) or keeps_length)
}

spec fn is_part(piece: [Instruction], all: [Instruction], first: Int) -> Bool {
  0 <= first <= all.size - piece.size
    and every i, instruction in piece { instruction == all[first + i] }
}
