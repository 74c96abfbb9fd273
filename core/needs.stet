// The unit and the registers that an instruction needs, which are worked out as it's decoded.

import ./design { Unit }
import ./format { Operand, Statement, mask_count, scalar_count, vector_count }
import ./rows { has }

// A slot is a register of any kind: the scalars, then the vectors, then the masks. The last is
// never written, and fills the place of a register that an instruction doesn't have.
pub const no_register = scalar_count + vector_count + mask_count
pub const slot_count = no_register + 1

pub type Slot = Int where 0 <= it < slot_count

pub data Needs {
  unit: Unit,
  is_vector: Bool,
  sets_length: Bool,
  fixed_stride: Int?,    // A load's or a store's, unless it's in a register. A scalar's is 0.
  registers: [Slot; 4],  // Every register that it names, including its mask and its destination.
  register_bits: u64,    // The same, as a bit for each slot.
  destination: Destination,
  slide: Slide = Slide {},
}
  where not (unit is :scalar and is_vector)
    and registers.all(slot => has(register_bits, slot))
    and (unit is :scalar or not sets_length)
    and (slide.places == 0 or (unit is :logic and is_vector and slide.source == registers[1]))
    and (is_vector or registers.all(slot => not is_row(slot)))
    and match destination {
      :nothing => true
      :scalar(slot) => slot == registers[0] and not is_row(slot)
      :row(slot) => slot == registers[0] and is_row(slot)
    }

pub type Destination = nothing | scalar(Slot) | row(Slot)

// Element i of a slide reads element i + places of its source. Other instructions have no places.
pub data Slide { source: Slot = no_register, places: Int = 0 }

// Returns the slide that a write to its source has to stay behind. One onto its own register has
// none, since it keeps the old values that it still needs.
pub inline fn Needs.exposed_slide(self) -> Slide {
  if @destination == :row(@slide.source) { Slide {} } else { @slide }
}

pub fn needs_of(statement: Statement) -> Needs {
  require statement.operands.size <= 3
  claim result.are_those_of(statement)

  var registers: [Slot; 4] = [no_register; 4]
  for i, operand in statement.operands { registers[i] = slot_of(operand) }
  if statement.mask is some(mask) { registers[3] = slot_of(:mask(mask)) }

  destination: Destination = if not statement.opcode.writes {
    :nothing
  } else if registers[0] < scalar_count {
    :scalar(registers[0])
  } else {
    :row(registers[0])
  }

  opcode = statement.opcode
  Needs {
    unit: opcode.unit,
    is_vector: opcode.is_vector,
    sets_length: opcode is :length,
    fixed_stride: fixed_stride_of(statement),
    registers,
    register_bits: bit(registers[0]) | bit(registers[1]) | bit(registers[2]) | bit(registers[3]),
    destination,
    slide: slide_of(statement),
  }
}

fn bit(slot: Slot) -> u64 { u64(1) << slot }

fn fixed_stride_of(statement: Statement) -> Int? {
  match statement.operands.get(2) {
    none => 0
    some(:number(stride)) => stride
    some(_) => none
  }
}

fn slide_of(statement: Statement) -> Slide {
  if statement.opcode is :vslide and statement.operands is [_, source, :number(places)] {
    return Slide { source: slot_of(source), places }
  }

  Slide {}
}

fn is_row(slot: Slot) -> Bool { scalar_count <= slot < no_register }

pub fn slot_of(operand: Operand) -> Slot {
  match operand {
    :scalar(register) => register
    :vector(register) => scalar_count + register
    :mask(register) => scalar_count + vector_count + register
    :number(_) => no_register
  }
}

// It has each register that's written in the statement, and the first is its destination.
pub spec fn Needs.are_those_of(self, statement: Statement) -> Bool {
  (every operand in statement.operands { @names(slot_of(operand)) })
    and (if statement.mask is some(mask) { @names(slot_of(:mask(mask))) } else { true })
    and match @destination {
      :nothing => not statement.opcode.writes
      :scalar(slot) | :row(slot) =>
        statement.operands.first() is some(first) and slot == slot_of(first)
    }
}

pub spec fn Needs.names(self, slot: Int) -> Bool {
  @registers[0] == slot or @registers[1] == slot or @registers[2] == slot or @registers[3] == slot
}

// No proof calls this. It supports README.md's promise that no element of a register is used too
// early. That's proved of slots, and this says that each register has a slot of its own.
pub proof fn slots_differ(a: Operand, b: Operand) {
  claim if slot_of(a) == slot_of(b) and a is not :number(_) { a == b }
}

// The needs of one of a program's instructions. Outside the program, there are none.
pub spec fn needs_at(all_needs: [Needs], at: Int) -> Needs {
  opaque

  claim if 0 <= at < all_needs.size { result == all_needs[at] }

  all_needs.get(at) else Needs {
    unit: :scalar,
    is_vector: false,
    sets_length: false,
    fixed_stride: none,
    registers: [no_register; 4],
    register_bits: bit(no_register),
    destination: :nothing,
  }
}
