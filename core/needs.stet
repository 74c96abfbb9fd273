// The unit and the registers that an instruction needs, which are worked out as it's decoded.

import ./design { Unit }
import ./format { Opcode, Operand, Statement, mask_count, scalar_count, vector_count }

// A slot is a register of any kind: the scalars, then the vectors, then the masks. The last is
// never written, and fills the place of a register that an instruction doesn't have.
pub const no_register = scalar_count + vector_count + mask_count
pub const slot_count = no_register + 1

pub type Slot = Int where 0 <= it < slot_count

pub data Needs {
  unit: Unit,
  is_vector: Bool,
  sets_length: Bool,
  fixed_stride: Int?,    // A load's or a store's, unless it's in a register. A scalar's is 0.
  registers: [Slot; 4],  // Every register that it names, including its mask and its destination.
  destination: Destination,
} where not (unit is :scalar and destination is :row(_))

pub type Destination = nothing | scalar(Slot) | row(Slot)

pub fn needs_of(statement: Statement) -> Needs {
  require statement.operands.size <= 3

  var registers: [Slot; 4] = [no_register; 4]
  for i, operand in statement.operands { registers[i] = slot_of(operand) }
  if statement.mask is some(mask) { registers[3] = slot_of(:mask(mask)) }

  destination: Destination = if not has_destination(statement.opcode) {
    :nothing
  } else if registers[0] < scalar_count {
    :scalar(registers[0])
  } else {
    :row(registers[0])
  }

  opcode = statement.opcode
  Needs {
    unit: unit_of(opcode),
    is_vector: opcode.is_vector(),
    sets_length: opcode is :length,
    fixed_stride: fixed_stride_of(statement),
    registers,
    destination,
  }
}

fn fixed_stride_of(statement: Statement) -> Int? {
  match statement.operands.get(2) {
    none => 0
    some(:number(stride)) => stride
    some(_) => none
  }
}

fn slot_of(operand: Operand) -> Slot {
  match operand {
    :scalar(register) => register
    :vector(register) => scalar_count + register
    :mask(register) => scalar_count + vector_count + register
    :number(_) => no_register
  }
}

fn has_destination(opcode: Opcode) -> Bool {
  opcode is not :halt | :jump | :beq | :bne | :blt | :ble | :bgt | :bge | :store | :vstore
}

fn unit_of(opcode: Opcode) -> Unit {
  match opcode {
    :halt | :jump | :move | :length | :beq | :bne | :blt | :ble | :bgt | :bge => :scalar
    :add | :sub | :mul | :div | :rem | :min | :max | :band | :bor | :bxor => :scalar
    :vindex | :vmove | :vand | :vor | :vxor | :mset | :mcount | :mnot | :mand | :mor => :logic
    :vadd | :vsub | :vmin | :vmax | :vsum | :veq | :vne | :vlt | :vle | :vgt | :vge => :add
    :vmul => :multiply
    :vdiv | :vrem => :divide
    :load | :store | :vload | :vstore => :memory
  }
}
