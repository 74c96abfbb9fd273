// What each instruction does to the registers and to memory. Nothing here depends on time.

import ./division
import ./fault { Trap }
import ./format { mask_count, scalar_count, vector_count }
import ./indexed { IndexedAccess }
import ./memory { Memory, Stream }
import ./program { Argument, Instruction, no_mask, no_scalar }
import ./rows { Element, Length, Row, has, max_length }
import ./stretch { Notation, Recorder, adds_note, adds_row, length_bits }

// All that a program can see. Set its inputs here before a run, and read its results afterward.
pub data Machine {
  memory: List<Int> = [],  // An address counts words, from 0.
  scalars: [Int; scalar_count] = [0; scalar_count],
  vectors: [Row; vector_count] = [[0; max_length]; vector_count],
  masks: [u64; mask_count] = [0; mask_count],  // Element 0 is the lowest bit.
  length: Length = max_length,
}

// A run's own copy of a machine's registers. Its rows start on cache lines, which a caller's may
// not, and it has the extra scalar and mask that program.stet describes.
pub type Registers {
  vectors: [Row; vector_count],
  scalars: [Int; scalar_count + 1],
  masks: [u64; mask_count + 1],
  pub readonly length: Length,
  within_length: u64,
  streams: [Stream; vector_count] = [Stream {}; vector_count],
}
  claim @within_length == rows.first_elements(@length)
  claim @masks[no_mask] == rows.all_elements and @scalars[no_scalar] == 0

pub inline fn Registers.of(machine: Machine) -> Registers {
  claim result.are_those_of(machine)

  var registers = Registers {
    vectors: machine.vectors,
    scalars: [0; scalar_count + 1],
    masks: [u64.max_value(); mask_count + 1],
    length: machine.length,
    within_length: rows.first_elements(machine.length),
  }

  registers.scalars[..scalar_count].copy_from(machine.scalars)
  registers.masks[..mask_count].copy_from(machine.masks)
  registers
}

pub inline fn Registers.write_to(self, edit machine: Machine) {
  claim @are_those_of(machine) and machine.memory == old machine.memory

  machine.vectors = @vectors
  machine.scalars.copy_from(@scalars[..scalar_count])
  machine.masks.copy_from(@masks[..mask_count])
  machine.length = @length
}

// Carries out one instruction, or three that are fused if nothing in them can be masked off or
// fault, and records what its timing depends on, unless it's a gather or a scatter. One that fails
// has changed nothing.
pub inline fn execute(
  edit registers: Registers,
  edit memory: Memory,
  instruction: Instruction,
  edit recorder: Recorder,
  notation: Notation,
) fails Trap {
  proved require 1 <= recorder.notes <= notation.most_notes and recorder.skipped == 0
  proved require recorder.next >= 0
  claim never panics
  claim if fails { identical(registers, old registers) }
  claim if fails { memory.has_words_of(old memory) }
  claim memory.size() == (old memory).size()

  claim instruction.opcode is :store | :vstore | :vscatter or memory.has_words_of(old memory)
  claim instruction.opcode is :length or registers.length == old registers.length
  claim instruction.opcode.is_vector
    or every element in 0..max_length { is_unchanged(old registers, registers, element) }

  // Only an element that's in play can change a register or memory, or fault.
  claim if instruction.opcode.is_vector {
    every element in 0..max_length {
      is_in_play(old registers, instruction, element)
        or is_unchanged(old registers, registers, element)
    }
  }

  claim if instruction.opcode.is_vector {
    every address in 0..memory.size() {
      memory.at(address) == (old memory).at(address) or any element in 0..max_length {
        is_in_play(old registers, instruction, element)
          and instruction.opcode is :vstore | :vscatter
          and address == address_of(old registers, instruction, element)
      }
    }
  }

  claim if instruction.opcode.is_vector {
    fails == any element in 0..max_length {
      is_in_play(old registers, instruction, element)
        and would_fault(old registers, memory.size(), instruction, element)
    }
  }

  // A slide gives each element in play the old word from within the length, or else 0.
  claim if instruction.opcode is :vslide {
    every element in 0..max_length {
      not is_in_play(old registers, instruction, element)
        or has_slid(old registers, registers, instruction, element)
    }
  }

  claim if instruction.opcode is :vslide {
    keeps_other_registers(old registers, registers, instruction.first.vector)
  }

  // It notes the banks of its own addresses, or the length that it sets.
  claim if succeeds {
    has_noted(old registers, registers, instruction, old recorder.notes, recorder.notes, notation)
  }

  claim if succeeds {
    has_moved_on(instruction, old recorder, recorder, notation)
  } else {
    recorder == old recorder
  }

  proof stretch.leaves_room(recorder.notes, notation)
  match instruction.opcode {
    :halt => recorder.halt()
    :jump => recorder.jump(instruction.first.number)
    :beq => registers.branch(instruction, edit recorder, (a, b) => a == b)
    :bne => registers.branch(instruction, edit recorder, (a, b) => a != b)
    :blt => registers.branch(instruction, edit recorder, (a, b) => a < b)
    :ble => registers.branch(instruction, edit recorder, (a, b) => a <= b)
    :bgt => registers.branch(instruction, edit recorder, (a, b) => a > b)
    :bge => registers.branch(instruction, edit recorder, (a, b) => a >= b)
    :move => registers.calculate(instruction, (a, _) => a)
    :add => registers.calculate(instruction, (a, b) => a +% b)
    :sub => registers.calculate(instruction, (a, b) => a -% b)
    :mul => registers.calculate(instruction, (a, b) => a *% b)
    :div => registers.divide(instruction, (a, b) => division.quotient(a, b))
    :rem => registers.divide(instruction, (a, b) => division.remainder(a, b))
    :min => registers.calculate(instruction, (a, b) => min(a, b))
    :max => registers.calculate(instruction, (a, b) => max(a, b))
    :band => registers.calculate(instruction, (a, b) => a & b)
    :bor => registers.calculate(instruction, (a, b) => a | b)
    :bxor => registers.calculate(instruction, (a, b) => a ^ b)
    :load => {
      address = registers.address(instruction.second, memory.size())
      registers.scalars[instruction.first.scalar] = memory.word(address)
      recorder.note_word(notation, address)
    }
    :store => {
      address = registers.address(instruction.second, memory.size())
      memory.set_word(address, registers.value(instruction.first))
      recorder.note_word(notation, address)
    }
    :length => {
      wanted = registers.value(instruction.second)
      if wanted < 0 { fail Trap { cause: :negative_length(wanted) } }
      granted = min(wanted, max_length)
      registers.scalars[instruction.first.scalar] = granted
      registers.within_length = rows.first_elements(granted)
      registers.length = granted
      recorder.note_length(notation, granted)
    }
    :vload => {
      (base, stride) = (registers.value(instruction.second), registers.value(instruction.third))
      active = registers.active(instruction)
      if instruction.begins_fusion
          and active == rows.all_elements
          and recorder.rest is [scale, add, ..]
          and memory.block(edit registers.streams[instruction.first.vector], base, stride)
            is some(block) {
        registers.run_fused(block, instruction, scale, add)
        recorder.rest = recorder.rest[2..]
        return recorder.note_row(notation, base, stride, instruction.third.scalar == no_scalar)
      }

      memory.load(
        edit registers.vectors[instruction.first.vector],
        edit registers.streams[instruction.first.vector],
        base,
        stride,
        registers.length,
        active,
      )
      recorder.note_row(notation, base, stride, instruction.third.scalar == no_scalar)
    }
    :vstore => {
      (base, stride) = (registers.value(instruction.second), registers.value(instruction.third))
      active = registers.active(instruction)
      memory.store(
        registers.vectors[instruction.first.vector],
        base,
        stride,
        registers.length,
        active,
      )
      recorder.note_row(notation, base, stride, instruction.third.scalar == no_scalar)
    }
    :vgather | :vscatter => registers.move_indexed(edit memory, instruction)
    :vindex => registers.set_row(instruction, rows.indexes)
    :vmove => registers.set_row(instruction, registers.row(instruction.second))
    :vslide => {
      source = registers.vectors[instruction.second.vector]
      registers.set_row(instruction, rows.slid(source, instruction.third.number, registers.length))
    }
    :vsum => {
      total = rows.sum(registers.vectors[instruction.second.vector], registers.active(instruction))
      registers.scalars[instruction.first.scalar] = total
    }
    :vadd => registers.calculate_row(instruction, (a, b) => a +% b)
    :vsub => registers.calculate_row(instruction, (a, b) => a -% b)
    :vmul => registers.calculate_row(instruction, (a, b) => a *% b)
    :vdiv => registers.divide_row(instruction, (_, _, quotient) => quotient)
    :vrem => registers.divide_row(instruction, (a, b, quotient) => a -% quotient *% b)
    :vmin => registers.calculate_row(instruction, (a, b) => min(a, b))
    :vmax => registers.calculate_row(instruction, (a, b) => max(a, b))
    :vand => registers.calculate_row(instruction, (a, b) => a & b)
    :vor => registers.calculate_row(instruction, (a, b) => a | b)
    :vxor => registers.calculate_row(instruction, (a, b) => a ^ b)
    :veq => registers.compare_row(instruction, (a, b) => a == b)
    :vne => registers.compare_row(instruction, (a, b) => a != b)
    :vlt => registers.compare_row(instruction, (a, b) => a < b)
    :vle => registers.compare_row(instruction, (a, b) => a <= b)
    :vgt => registers.compare_row(instruction, (a, b) => a > b)
    :vge => registers.compare_row(instruction, (a, b) => a >= b)
    :mset => registers.set_mask(instruction, u64.wrap(registers.value(instruction.second)))
    :mnot => registers.combine_masks(instruction, (a, _) => ~a)
    :mand => registers.combine_masks(instruction, (a, b) => a & b)
    :mor => registers.combine_masks(instruction, (a, b) => a | b)
    :mcount => {
      bits = registers.masks[instruction.second.mask] & registers.active(instruction)
      registers.scalars[instruction.first.scalar] = bits.count_ones()
    }
  }
}

// Returns where a gather or a scatter would reach, which is what its timing depends on.
pub inline fn Registers.indexed_access(self, instruction: Instruction) -> IndexedAccess {
  claim if instruction.opcode.is_indexed() { is_access_of(result, self, instruction) }

  IndexedAccess {
    base: @value(instruction.second),
    indexes: @vectors[instruction.third.vector],
    active: @active(instruction),
  }
}

fn Registers.move_indexed(edit self, edit memory: Memory, instruction: Instruction) fails Trap {
  access = @indexed_access(instruction)
  if instruction.opcode is :vgather {
    memory.gather(edit @vectors[instruction.first.vector], access)
  } else {
    memory.scatter(@vectors[instruction.first.vector], access)
  }
}

inline fn Registers.branch(
  self,
  instruction: Instruction,
  edit recorder: Recorder,
  holds: fn(Int, Int) -> Bool,
) {
  if holds(@value(instruction.first), @value(instruction.second)) {
    recorder.jump(instruction.third.number)
  }
}

inline fn Registers.calculate(edit self, instruction: Instruction, operation: fn(Int, Int) -> Int) {
  proved require instruction.first.scalar != no_scalar

  @scalars[instruction.first.scalar] =
    operation(@value(instruction.second), @value(instruction.third))
}

inline fn Registers.divide(edit self, instruction: Instruction, operation: fn(Int, Int) -> Int)
    fails Trap {
  proved require instruction.first.scalar != no_scalar

  if @value(instruction.third) == 0 { fail Trap { cause: :zero_divisor } }
  @calculate(instruction, operation)
}

// The usual forms each get their own code, so that a value isn't first spread over a row in memory.
inline fn Registers.calculate_row(
  edit self,
  instruction: Instruction,
  operation: fn(Int, Int) -> Int,
) {
  (a, b) = (instruction.second.vector, instruction.third.vector)
  if not instruction.second.is_vector {
    (left, right) = (@value(instruction.second), @row(instruction.third))
    @set_row(instruction, rows.row_of(i => operation(left, right[i])))
  } else if instruction.third.is_vector {
    @set_row(instruction, rows.row_of(i => operation(@vectors[a][i], @vectors[b][i])))
  } else {
    right = @value(instruction.third)
    @set_row(instruction, rows.row_of(i => operation(@vectors[a][i], right)))
  }
}

inline fn Registers.divide_row(
  edit self,
  instruction: Instruction,
  finish: fn(Int, Int, Int) -> Int,
) fails Trap {
  a = @row(instruction.second)
  if instruction.third.is_vector {
    b = @vectors[instruction.third.vector]
    quotients = division.by_row(a, b, @active(instruction))
    @set_row(instruction, rows.row_of(i => finish(a[i], b[i], quotients[i])))
  } else {
    b = @value(instruction.third)
    quotients = division.by_value(a, b, @active(instruction))
    @set_row(instruction, rows.row_of(i => finish(a[i], b, quotients[i])))
  }
}

inline fn Registers.compare_row(edit self, instruction: Instruction, holds: fn(Int, Int) -> Bool) {
  left = @row(instruction.second)
  bits = if instruction.third.is_vector {
    rows.bits_of(i => holds(left[i], @vectors[instruction.third.vector][i]))
  } else {
    right = @value(instruction.third)
    rows.bits_of(i => holds(left[i], right))
  }

  @set_mask(instruction, bits)
}

// Carries out the three instructions that fusion.stet describes, with every element in play.
inline fn Registers.run_fused(
  edit self,
  block: [Int],
  load: Instruction,
  scale: Instruction,
  add: Instruction,
) {
  require block.size == max_length

  if load.first.vector != scale.first.vector { @set_whole_row(load, rows.row_of(i => block[i])) }

  factor = @value(scale.third)
  product = rows.row_of(i => block[i] *% factor)
  @set_whole_row(scale, product)
  other = add.second.vector
  if add.opcode is :vadd {
    @set_whole_row(add, rows.row_of(i => @vectors[other][i] +% product[i]))
  } else {
    @set_whole_row(add, rows.row_of(i => @vectors[other][i] -% product[i]))
  }
}

inline fn Registers.set_whole_row(edit self, instruction: Instruction, row: Row) {
  @vectors[instruction.first.vector] = row
}

inline fn Registers.combine_masks(
  edit self,
  instruction: Instruction,
  operation: fn(u64, u64) -> u64,
) {
  @set_mask(instruction, operation(@masks[instruction.second.mask], @masks[instruction.third.mask]))
}

inline fn Registers.set_row(edit self, instruction: Instruction, row: Row) {
  active = @active(instruction)
  rows.merge(edit @vectors[instruction.first.vector], row, active)
}

inline fn Registers.set_mask(edit self, instruction: Instruction, bits: u64) {
  active = @active(instruction)
  rows.merge_bits(edit @masks[instruction.first.mask], bits, active)
}

inline fn Registers.active(self, instruction: Instruction) -> u64 {
  claim every element in 0..max_length {
    has(result, element) == is_in_play(self, instruction, element)
  }

  @within_length & @masks[instruction.mask]
}

inline fn Registers.row(self, argument: Argument) -> Row {
  if argument.is_vector { @vectors[argument.vector] } else { [@value(argument); max_length] }
}

inline fn Registers.value(self, argument: Argument) -> Int {
  @scalars[argument.scalar] +% argument.number  // One of the two is 0.
}

inline fn Registers.address(self, argument: Argument, memory_size: Size) -> Int {
  address = @value(argument)
  if address < 0 or address >= memory_size { fail Trap { cause: :bad_address(address) } }
  address
}

// The claims above are written in these terms.

pub spec fn Registers.are_those_of(self, machine: Machine) -> Bool {
  @vectors == machine.vectors
    and @length == machine.length
    and (every register in 0..scalar_count { @scalars[register] == machine.scalars[register] })
    and every register in 0..mask_count { @masks[register] == machine.masks[register] }
}

pub spec fn Machine.has_element_of(self, other: Machine, element: Element) -> Bool {
  (every register in 0..vector_count {
    @vectors[register][element] == other.vectors[register][element]
  })
    and every register in 0..mask_count {
      has(@masks[register], element) == has(other.masks[register], element)
    }
}

spec fn is_in_play(registers: Registers, instruction: Instruction, element: Element) -> Bool {
  element < registers.length and has(registers.masks[instruction.mask], element)
}

pub spec fn has_noted(
  before: Registers,
  after: Registers,
  instruction: Instruction,
  old_notes: u64,
  notes: u64,
  notation: Notation,
) -> Bool {
  (base, stride) = before.access(instruction)
  match instruction.opcode {
    :load | :store =>
      adds_note(old_notes, notes, notation.bank_bits, base.floor_mod(notation.banks))
    :vload | :vstore =>
      adds_row(old_notes, notes, notation, base, stride, instruction.third.scalar == no_scalar)
    :length => adds_note(old_notes, notes, length_bits, after.length)
    else => notes == old_notes
  }
}

// The recorder is past the two instructions that a load is fused with, or neither. It stops at a
// jump, or if it's full.
pub spec fn has_moved_on(
  instruction: Instruction,
  before: Recorder,
  after: Recorder,
  notation: Notation,
) -> Bool {
  taken = before.rest.size - after.rest.size - after.skipped
  (taken == 0 or (taken == 2 and instruction.begins_fusion))
    and (after.rest.is_empty()
      or (after.skipped == 0
        and after.notes <= notation.most_notes
        and after.rest == before.rest[taken..]))
    and after.program_size == before.program_size
    and (after.next == before.next - after.skipped
      or (after.rest.is_empty() and after.next == before.program_size)
      or (after.rest.is_empty() and after.next == program.target_of(instruction)))
}

// The address of an instruction's first element and the stride, if it's a load or a store.
pub spec fn Registers.access(self, instruction: Instruction) -> (Int, Int) {
  match instruction.opcode {
    :load | :store => (@value(instruction.second), 0)
    :vload | :vstore => (@value(instruction.second), @value(instruction.third))
    else => (0, 0)
  }
}

// No proof calls this. It supports README.md's promise that the banks are those of the addresses
// that were really used. A stride that's written as a number isn't noted, and the timer takes it
// from the instruction. This says that the load or the store used that same number.
pub proof fn fixed_stride_is_used(registers: Registers, instruction: Instruction) {
  require instruction.opcode is :vload | :vstore, instruction.third.scalar == no_scalar
  claim registers.access(instruction).1 == instruction.third.number
}

pub spec fn is_unchanged(before: Registers, after: Registers, element: Element) -> Bool {
  (every register in 0..vector_count {
    after.vectors[register][element] == before.vectors[register][element]
  })
    and every register in 0..mask_count {
      has(after.masks[register], element) == has(before.masks[register], element)
    }
}

spec fn has_slid(
  before: Registers,
  after: Registers,
  instruction: Instruction,
  element: Element,
) -> Bool {
  from = element + instruction.third.number
  after.vectors[instruction.first.vector][element]
    == if 0 <= from < before.length { before.vectors[instruction.second.vector][from] } else { 0 }
}

spec fn keeps_other_registers(before: Registers, after: Registers, vector: Int) -> Bool {
  after.scalars == before.scalars
    and after.masks == before.masks
    and every other in 0..vector_count {
      other == vector or after.vectors[other] == before.vectors[other]
    }
}

spec fn address_of(registers: Registers, instruction: Instruction, element: Element) -> Int {
  registers.value(instruction.second)
    + if instruction.opcode.is_indexed() {
      registers.vectors[instruction.third.vector][element]
    } else {
      element * registers.value(instruction.third)
    }
}

// Whether an access has just the elements that are in play, each at its own address.
pub spec fn is_access_of(
  access: IndexedAccess,
  registers: Registers,
  instruction: Instruction,
) -> Bool {
  every element in 0..max_length {
    has(access.active, element) == is_in_play(registers, instruction, element)
      and access.base + access.indexes[element] == address_of(registers, instruction, element)
  }
}

spec fn would_fault(
  registers: Registers,
  memory_size: Int,
  instruction: Instruction,
  element: Element,
) -> Bool {
  divisor = instruction.third
  match instruction.opcode {
    :vdiv | :vrem if divisor.is_vector => registers.vectors[divisor.vector][element] == 0
    :vdiv | :vrem => registers.value(divisor) == 0
    :vload | :vstore | :vgather | :vscatter =>
      not (0 <= address_of(registers, instruction, element) < memory_size)
    else => false
  }
}
