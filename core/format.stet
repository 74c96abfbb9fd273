// The byte format of a program, which is a series of statements with no header:
//
//   1 byte    the opcode, plus 0x80 if the statement is masked
//   1 byte    for each operand: 0x00 to 0x0f for s0 to s15, 0x10 to 0x17 for v0 to v7, 0x18 to 0x1f
//             for m0 to m7, or 0x20 for a number, whose 8 bytes follow, lowest first
//   1 byte    if it's masked, 0x18 to 0x1f for the mask
//
// This module only knows how a statement is spelled, and not which operands suit which opcode.

import ./opcodes { Opcode }

pub const scalar_count = 16
pub const vector_count = 8
pub const mask_count = 8

pub type Scalar = Int where 0 <= it < scalar_count
pub type Vector = Int where 0 <= it < vector_count
pub type Mask = Int where 0 <= it < mask_count

const first_vector_byte = 0x10
const first_mask_byte = 0x18
const number_byte = 0x20
const masked_flag: u8 = 0x80

pub type Operand = scalar(Scalar) | vector(Vector) | mask(Mask) | number(Int)

pub data Statement { opcode: Opcode, operands: List<Operand>, mask: Mask? = none }

// Why some bytes aren't a program. The offset is where the statement at fault begins.
pub data BadProgram { offset: Size, flaw: Flaw }

pub table Flaw   | description: Str {
  truncated      | "is cut short"
  unknown_opcode | "has an unknown opcode"
  wrong_operands | "has an operand or a mask that doesn't suit it"
  wrong_target   | "jumps outside the program"
}

BadProgram is Shown {
  fn text(self) -> Text { "the instruction at byte {@offset} {@flaw.description}" }
}

Operand is Shown {
  fn text(self) -> Text {
    match self {
      :scalar(register) => "s{register}"
      :vector(register) => "v{register}"
      :mask(register) => "m{register}"
      :number(number) => "{number}"
    }
  }
}

Statement is Shown {
  fn text(self) -> Text {
    var line = "{@opcode.name}"
    for i, operand in @operands {
      line.add(if i == 0 { " {operand}" } else { ", {operand}" })
    }

    if @mask is some(mask) { line.add(" if m{mask}") }
    line
  }
}

pub fn write(statement: Statement, edit bytes: List<u8>) {
  bytes.push(statement.opcode.code | if statement.mask is none { 0 } else { masked_flag })
  for operand in statement.operands { write_operand(operand, edit bytes) }
  if statement.mask is some(mask) { write_operand(:mask(mask), edit bytes) }
}

fn write_operand(operand: Operand, edit bytes: List<u8>) {
  match operand {
    :scalar(register) => bytes.push(u8(register))
    :vector(register) => bytes.push(u8(first_vector_byte + register))
    :mask(register) => bytes.push(u8(first_mask_byte + register))
    :number(number) => {
      bytes.push(number_byte)
      bytes.put_le64(u64.wrap(number))
    }
  }
}

// Returns the statement that begins at an offset, and the offset of the next.
pub fn read(bytes: [u8], offset: Size) -> (Statement, Size) fails BadProgram {
  claim if succeeds { offset < result.1 <= bytes.size }

  first = bytes.get(offset) else fail BadProgram { offset, flaw: :truncated }
  opcode = Opcode.all.first_where(opcode => opcode.code == first & ~masked_flag)
    else fail BadProgram { offset, flaw: :unknown_opcode }

  var statement = Statement { opcode, operands: [] }
  var at: Size = offset + 1
  for _ in 0..opcode.roles.size {
    statement.operands.push(read_operand(bytes, offset, edit at))
  }

  if first & masked_flag != 0 {
    :mask(mask) = read_operand(bytes, offset, edit at)
      else fail BadProgram { offset, flaw: :wrong_operands }
    statement.mask = mask
  }

  (statement, at)
}

fn read_operand(bytes: [u8], offset: Size, edit at: Size) -> Operand {
  claim if succeeds { old at < at <= bytes.size }

  byte = Int(bytes.get(at) else fail BadProgram { offset, flaw: :truncated })
  at += 1
  if byte < first_vector_byte { return :scalar(byte) }
  if byte < first_mask_byte { return :vector(byte - first_vector_byte) }
  if byte < number_byte { return :mask(byte - first_mask_byte) }
  if byte > number_byte { fail BadProgram { offset, flaw: :wrong_operands } }
  number = bytes.le64(at) else fail BadProgram { offset, flaw: :truncated }
  at += 8
  :number(Int.wrap(number))
}
