test "bytes become instructions" {
  program = Program.decode([0x03, 0x01, 0x02, 0xb1, 0x10, 0x01, 0x17, 0x19, 0x00])
  expect program.listing() == ["load s1, s2", "vsub v0, s1, v7 if m1", "halt"]
  unused = Argument {}
  (s1, s2) = (Argument { scalar: 1 }, Argument { scalar: 2 })
  (v0, v7) = (Argument { vector: 0, is_vector: true }, Argument { vector: 7, is_vector: true })
  expect program.instructions == [
    Instruction { opcode: :load, mask: no_mask, first: s1, second: s2, third: unused },
    Instruction { opcode: :vsub, mask: 1, first: v0, second: s1, third: v7 },
    Instruction { opcode: :halt, mask: no_mask, first: unused, second: unused, third: unused },
  ]
}

test "operands have to suit the opcode" {
  wrong = BadProgram { offset: 1, flaw: :wrong_operands }
  expect Program.decode([0x00, 0x03, 0x10, 0x02]) fails wrong        // load v0, s2
  expect Program.decode([0x00, 0x30, 0x10, 0x10, 0x18]) fails wrong  // vadd v0, v0, m0
  expect Program.decode([0x00, 0x01, 0x00]) fails wrong              // jump s0
  expect Program.decode([0x00, 0x80, 0x18]) fails wrong              // halt if m0
}

fn halt_then_jump(target: Int) -> List<u8> {
  var bytes: List<u8> = [0x00]
  format.write(Statement { opcode: :jump, operands: [:number(target)] }, edit bytes)
  bytes
}

test "a jump stays within the program, or goes to its end" {
  expect Program.decode(halt_then_jump(each(0, 1, 2))) succeeds
  expect Program.decode(halt_then_jump(each(-1, 3))) fails BadProgram {
    offset: 1,
    flaw: :wrong_target,
  }
}

test "every opcode has operands that suit it" {
  kinds: List<Operand> = [:scalar(0), :vector(0), :mask(0), :number(0)]
  opcode = each(Opcode.all)
  expect kinds.any(a => kinds.any(b => kinds.any(c => {
    operands = [a, b, c]
    instruction_of(Statement { opcode, operands: copy operands[..opcode.roles.size] }) is not none
  })))
}
