// What each instruction does to the registers and to memory. Nothing here depends on time.

import ./fault { Trap }
import ./format { scalar_count }
import ./program { Instruction, Value }
import ./words

pub const max_length = 64

pub type Length = Int where 0 <= it <= max_length

// All that a program can see. Set its inputs here before a run, and read its results afterward.
pub data Machine {
  memory: List<Int> = [],  // An address counts words, from 0.
  scalars: [Int; scalar_count] = [0; scalar_count],
  length: Length = max_length,
}

pub type Flow = next | jump(Int) | halt

// Carries out one instruction, and says which comes next. One that fails has changed nothing.
pub inline fn execute(edit machine: Machine, instruction: Instruction) -> Flow fails Trap {
  match instruction {
    :halt => return :halt
    :jump(target) => return :jump(target)
    :branch(comparison, a, b, target) => {
      if words.compare(comparison, machine.value(a), machine.value(b)) { return :jump(target) }
    }
    :move(to, a) => machine.scalars[to] = machine.value(a)
    :arithmetic(operation, to, a, b) => {
      right = machine.value(b)
      if right == 0 and words.divides(operation) { fail Trap { cause: :zero_divisor } }
      machine.scalars[to] = words.calculate(operation, machine.value(a), right)
    }
    :load(to, address) => machine.scalars[to] = machine.memory[machine.address(address)]
    :store(a, address) => machine.memory[machine.address(address)] = machine.value(a)
    :set_length(to, a) => {
      wanted = machine.value(a)
      if wanted < 0 { fail Trap { cause: :negative_length(wanted) } }
      machine.length = min(wanted, max_length)
      machine.scalars[to] = machine.length
    }
    :vector(_, _) => panic("vector instructions don't run yet")
  }

  :next
}

internal inline fn Machine.value(self, value: Value) -> Int {
  match value {
    :register(register) => @scalars[register]
    :number(number) => number
  }
}

inline fn Machine.address(self, value: Value) -> Int {
  address = @value(value)
  if address < 0 or address >= @memory.size { fail Trap { cause: :bad_address(address) } }
  address
}
