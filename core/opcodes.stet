// What each opcode is like. The assembler, the decoder and the timer all go by this table, so a new
// instruction has a row here, and an arm in machine.stet's `execute` for what it does.

import ./design { Unit }

// What may be written in one place. A value is a scalar register or a number, a row is a vector
// register or one value for every element, and a target is the number of an instruction.
pub type Role = scalar | vector | mask | number | value | row | target

// A vector instruction works on the elements below the length, and may have a mask. One that writes
// a register has it as its first operand.
pub table Opcode | code: u8 | unit: Unit | is_vector: Bool | writes: Bool | roles: [Role] {
  halt           | 0x00     | :scalar    | false           | false        | []
  jump           | 0x01     | :scalar    | false           | false        | [:target]
  move           | 0x02     | :scalar    | false           | true         | [:scalar, :value]
  load           | 0x03     | :memory    | false           | true         | [:scalar, :value]
  store          | 0x04     | :memory    | false           | false        | [:value, :value]
  length         | 0x05     | :scalar    | false           | true         | [:scalar, :value]
  beq            | 0x08     | :scalar    | false           | false        | [:value, :value, :target]
  bne            | 0x09     | :scalar    | false           | false        | [:value, :value, :target]
  blt            | 0x0a     | :scalar    | false           | false        | [:value, :value, :target]
  ble            | 0x0b     | :scalar    | false           | false        | [:value, :value, :target]
  bgt            | 0x0c     | :scalar    | false           | false        | [:value, :value, :target]
  bge            | 0x0d     | :scalar    | false           | false        | [:value, :value, :target]
  add            | 0x10     | :scalar    | false           | true         | [:scalar, :value, :value]
  sub            | 0x11     | :scalar    | false           | true         | [:scalar, :value, :value]
  mul            | 0x12     | :scalar    | false           | true         | [:scalar, :value, :value]
  div            | 0x13     | :scalar    | false           | true         | [:scalar, :value, :value]
  rem            | 0x14     | :scalar    | false           | true         | [:scalar, :value, :value]
  min            | 0x15     | :scalar    | false           | true         | [:scalar, :value, :value]
  max            | 0x16     | :scalar    | false           | true         | [:scalar, :value, :value]
  band           | 0x17     | :scalar    | false           | true         | [:scalar, :value, :value]
  bor            | 0x18     | :scalar    | false           | true         | [:scalar, :value, :value]
  bxor           | 0x19     | :scalar    | false           | true         | [:scalar, :value, :value]
  vindex         | 0x20     | :logic     | true            | true         | [:vector]
  vsum           | 0x21     | :add       | true            | true         | [:scalar, :vector]
  vmove          | 0x22     | :logic     | true            | true         | [:vector, :row]
  vload          | 0x23     | :memory    | true            | true         | [:vector, :value, :value]
  vstore         | 0x24     | :memory    | true            | false        | [:vector, :value, :value]
  vgather        | 0x25     | :memory    | true            | true         | [:vector, :value, :vector]
  vscatter       | 0x26     | :memory    | true            | false        | [:vector, :value, :vector]
  vslide         | 0x27     | :logic     | true            | true         | [:vector, :vector, :number]
  veq            | 0x28     | :add       | true            | true         | [:mask, :row, :row]
  vne            | 0x29     | :add       | true            | true         | [:mask, :row, :row]
  vlt            | 0x2a     | :add       | true            | true         | [:mask, :row, :row]
  vle            | 0x2b     | :add       | true            | true         | [:mask, :row, :row]
  vgt            | 0x2c     | :add       | true            | true         | [:mask, :row, :row]
  vge            | 0x2d     | :add       | true            | true         | [:mask, :row, :row]
  vadd           | 0x30     | :add       | true            | true         | [:vector, :row, :row]
  vsub           | 0x31     | :add       | true            | true         | [:vector, :row, :row]
  vmul           | 0x32     | :multiply  | true            | true         | [:vector, :row, :row]
  vdiv           | 0x33     | :divide    | true            | true         | [:vector, :row, :row]
  vrem           | 0x34     | :divide    | true            | true         | [:vector, :row, :row]
  vmin           | 0x35     | :add       | true            | true         | [:vector, :row, :row]
  vmax           | 0x36     | :add       | true            | true         | [:vector, :row, :row]
  vand           | 0x37     | :logic     | true            | true         | [:vector, :row, :row]
  vor            | 0x38     | :logic     | true            | true         | [:vector, :row, :row]
  vxor           | 0x39     | :logic     | true            | true         | [:vector, :row, :row]
  mset           | 0x40     | :logic     | true            | true         | [:mask, :value]
  mcount         | 0x41     | :logic     | true            | true         | [:scalar, :mask]
  mnot           | 0x42     | :logic     | true            | true         | [:mask, :mask]
  mand           | 0x43     | :logic     | true            | true         | [:mask, :mask, :mask]
  mor            | 0x44     | :logic     | true            | true         | [:mask, :mask, :mask]
}

pub fn Opcode.writes_scalar(self) -> Bool { @writes and @roles is [:scalar, ..] }

// Returns which of its operands, from 0, is where it jumps to. That's always the last.
pub fn Opcode.target_position(self) -> Int? {
  if @roles is [.., :target] { @roles.size - 1 } else { none }
}

// Whether it reaches memory through a row of indexes.
pub fn Opcode.is_indexed(self) -> Bool { self is :vgather | :vscatter }
