// Runs a program a stretch at a time, working out first its effects and then its timings.

import ./clock { Clock, Trace }
import ./design { Design }
import ./fault { Fault }
import ./machine { Machine, Registers, execute }
import ./memory { Memory }
import ./program { Program, all_needs_of, instructions_of }
import ./stretch { Recorder, Stretch, max_stretch }
import ./tuning { Tuning }

pub simd fn run(
  program: Program,
  edit machine: Machine,
  design: Design,
  instruction_limit: Int,
  is_traced: Bool,
  tuning: Tuning = Tuning {},
) -> Trace fails Fault {
  var registers = Registers.of(machine)
  var clock = Clock.new(design, machine.length, is_traced, tuning)
  var memory = Memory.new(machine.memory.take(), tuning)
  var fault: Fault? = none
  run_stretches(program, edit registers, edit memory, edit clock, instruction_limit) catch e {
    fault = e
  }

  registers.write_to(edit machine)
  machine.memory = memory.into_words()
  if fault is some(e) { fail e }
  clock.into_trace()
}

inline fn run_stretches(
  program: Program,
  edit registers: Registers,
  edit memory: Memory,
  edit clock: Clock,
  instruction_limit: Int,
) fails Fault {
  instructions = instructions_of(program)
  var at: Size = 0
  while at < instructions.size {
    decreases instruction_limit - clock.instructions

    if clock.instructions >= instruction_limit {
      fail Fault { instruction: at, cause: :limit_reached }
    }

    first = at
    allowed = min(instruction_limit - clock.instructions, max_stretch)
    var lap = instructions[first..min(first + allowed, instructions.size)]
    var recorder = Recorder { rest: lap }, count = 0, room: u64 = 0
    loop {
      while recorder.rest.first() is some(instruction) {
        recorder.rest = recorder.rest[1..]
        execute(
          edit registers,
          edit memory,
          instruction,
          edit recorder,
          clock.notation,
        ) catch trap {
          at = first + lap.size - recorder.rest.size - 1
          fail Fault { instruction: at, cause: trap.cause, element: trap.element }
        }
      }

      ran = lap.size - recorder.skipped
      at = first + ran
      if count == 0 {
        (lap, room) = (lap[..ran], recorder.room_for_lap(clock.notation))
      }

      count += ran
      if recorder.target != first
          or ran != lap.size
          or recorder.notes > room
          or count + ran > allowed {
        break
      }

      recorder = Recorder { rest: lap, notes: recorder.notes }
    }

    clock.advance(all_needs_of(program), Stretch {
      first,
      lap: u8(lap.size),
      count: u8(count),
      notes: recorder.notes,
    })

    if recorder.target >= 0 { at = recorder.target }
  }
}
