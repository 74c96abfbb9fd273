// What each instruction does to the registers and to memory. Nothing here depends on time.

import ./banks { Access }
import ./fault { Trap }
import ./format { Mask, mask_count, scalar_count, vector_count }
import ./program { Instruction, Source, Value, VectorInstruction }
import ./rows { Element, Length, Row, has, max_length }
import ./strided
import ./words

// All that a program can see. Set its inputs here before a run, and read its results afterward.
pub data Machine {
  memory: List<Int> = [],  // An address counts words, from 0.
  scalars: [Int; scalar_count] = [0; scalar_count],
  vectors: [Row; vector_count] = [[0; max_length]; vector_count],
  masks: [u64; mask_count] = [0; mask_count],  // Element 0 is the lowest bit.
  length: Length = max_length,
}

// What the runner has to know of an instruction that was carried out.
pub type Outcome = done | jumped(Int) | halted | changed_length | accessed(Access)

// Carries out one instruction. One that fails has changed nothing.
pub inline fn execute(edit machine: Machine, instruction: Instruction) -> Outcome fails Trap {
  claim if fails { identical(machine, old machine) }

  // Only an element that's in play can change a register or memory, or fault.
  claim if instruction is :vector(_, mask) {
    every element in 0..max_length {
      is_in_play(old machine, mask, element) or is_unchanged(old machine, machine, element)
    }
  }

  claim machine.memory.size == (old machine).memory.size
  claim if instruction is :vector(operation, mask) {
    every address, word in machine.memory {
      word == (old machine).memory[address] or any element in 0..max_length {
        is_in_play(old machine, mask, element)
          and stores_to(old machine, operation, element, address)
      }
    }
  }

  claim if instruction is :vector(operation, mask) {
    fails == any element in 0..max_length {
      is_in_play(old machine, mask, element) and would_fault(old machine, operation, element)
    }
  }

  match instruction {
    :halt => return :halted
    :jump(target) => return :jumped(target)
    :branch(comparison, a, b, target) => {
      if words.compare(comparison, machine.value(a), machine.value(b)) { return :jumped(target) }
    }
    :move(to, a) => machine.scalars[to] = machine.value(a)
    :arithmetic(operation, to, a, b) => {
      right = machine.value(b)
      if right == 0 and words.divides(operation) { fail Trap { cause: :zero_divisor } }
      machine.scalars[to] = words.calculate(operation, machine.value(a), right)
    }
    :load(to, a) => {
      address = machine.address(a)
      machine.scalars[to] = machine.memory[address]
      return :accessed(Access { base: address, stride: 0 })
    }
    :store(a, b) => {
      address = machine.address(b)
      machine.memory[address] = machine.value(a)
      return :accessed(Access { base: address, stride: 0 })
    }
    :set_length(to, a) => {
      wanted = machine.value(a)
      if wanted < 0 { fail Trap { cause: :negative_length(wanted) } }
      granted = min(wanted, max_length)
      machine.scalars[to] = granted
      if replace(edit machine.length, granted) != granted { return :changed_length }
    }
    :vector(operation, mask) => {
      execute_vector(edit machine, operation, machine.active(mask))
      if operation is :load(_, a, b) | :store(_, a, b) {
        return :accessed(Access { base: machine.value(a), stride: machine.value(b) })
      }
    }
  }

  :done
}

simd fn execute_vector(edit machine: Machine, instruction: VectorInstruction, active: u64)
    fails Trap {
  match instruction {
    :index(to) => rows.merge(edit machine.vectors[to], rows.indexes, active)
    :sum(to, a) => machine.scalars[to] = rows.sum(machine.vectors[a], active)
    :move(to, a) => rows.merge(edit machine.vectors[to], machine.row(a), active)
    :arithmetic(operation, to, a, b) => {
      row = rows.calculate(operation, machine.row(a), machine.row(b), active)
      rows.merge(edit machine.vectors[to], row, active)
    }
    :compare(comparison, to, a, b) => {
      bits = rows.compare(comparison, machine.row(a), machine.row(b))
      rows.merge_bits(edit machine.masks[to], bits, active)
    }
    :load(to, a, b) => {
      base = machine.value(a)
      stride = machine.value(b)
      strided.load(edit machine.vectors[to], machine.memory, base, stride, active)
    }
    :store(from, a, b) => {
      base = machine.value(a)
      stride = machine.value(b)
      strided.store(machine.vectors[from], edit machine.memory, base, stride, active)
    }
    :set_mask(to, a) => rows.merge_bits(edit machine.masks[to], u64.wrap(machine.value(a)), active)
    :count(to, a) => machine.scalars[to] = (machine.masks[a] & active).count_ones()
    :mask_not(to, a) => rows.merge_bits(edit machine.masks[to], ~machine.masks[a], active)
    :mask_and(to, a, b) =>
      rows.merge_bits(edit machine.masks[to], machine.masks[a] & machine.masks[b], active)
    :mask_or(to, a, b) =>
      rows.merge_bits(edit machine.masks[to], machine.masks[a] | machine.masks[b], active)
  }
}

inline fn Machine.active(self, mask: Mask?) -> u64 {
  claim every element in 0..max_length { has(result, element) == is_in_play(self, mask, element) }

  within_length = rows.first_elements(@length)
  if mask is some(register) { within_length & @masks[register] } else { within_length }
}

inline fn Machine.row(self, source: Source) -> Row {
  match source {
    :vector(register) => @vectors[register]
    :repeated(value) => [@value(value); max_length]
  }
}

inline fn Machine.value(self, value: Value) -> Int {
  match value {
    :register(register) => @scalars[register]
    :number(number) => number
  }
}

inline fn Machine.address(self, value: Value) -> Int {
  address = @value(value)
  if address < 0 or address >= @memory.size { fail Trap { cause: :bad_address(address) } }
  address
}

// The claims above are written in these terms.

spec fn is_in_play(machine: Machine, mask: Mask?, element: Element) -> Bool {
  element < machine.length
    and if mask is some(register) { has(machine.masks[register], element) } else { true }
}

spec fn is_unchanged(before: Machine, after: Machine, element: Element) -> Bool {
  (every register in 0..vector_count {
    after.vectors[register][element] == before.vectors[register][element]
  })
    and every register in 0..mask_count {
      has(after.masks[register], element) == has(before.masks[register], element)
    }
}

spec fn stores_to(
  machine: Machine,
  instruction: VectorInstruction,
  element: Element,
  address: Int,
) -> Bool {
  instruction is :store(_, base, stride)
    and address == machine.value(base) + element * machine.value(stride)
}

spec fn would_fault(machine: Machine, instruction: VectorInstruction, element: Element) -> Bool {
  match instruction {
    :arithmetic(:div | :rem, _, _, :vector(divisor)) => machine.vectors[divisor][element] == 0
    :arithmetic(:div | :rem, _, _, :repeated(divisor)) => machine.value(divisor) == 0
    :load(_, base, stride) | :store(_, base, stride) =>
      not (0 <= machine.value(base) + element * machine.value(stride) < machine.memory.size)
    else => false
  }
}
