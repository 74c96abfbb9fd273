fn bytes_of(statement: Statement) -> List<u8> {
  var bytes = List<u8>()
  write(statement, edit bytes)
  bytes
}

test "the format, worked by hand" {
  statement = Statement {
    opcode: :vload,
    operands: [:vector(1), :scalar(15), :number(-2)],
    mask: 7,
  }

  expect "{statement}" == "vload v1, s15, -2 if m7"
  expect bytes_of(statement)
    == [0xa3, 0x11, 0x0f, 0x20, 0xfe, 255, 255, 255, 255, 255, 255, 255, 0x1f]
}

test "a statement reads back, unless it's cut short" (
  opcode: Opcode,
  operands: [Operand; 3],
  mask: Mask?,
) {
  statement = Statement { opcode, operands: copy operands[..opcode.roles.size], mask }
  bytes = bytes_of(statement)
  expect read(bytes, 0) == (statement, bytes.size)
  for size in 0..bytes.size {
    expect read(bytes[..size], 0) fails BadProgram { offset: 0, flaw: :truncated }
  }
}

test "every opcode has a code of its own, which leaves room for the flag" {
  expect Set.of(Opcode.all.map(opcode => opcode.code)).size == Opcode.all.size
  expect Opcode.all.all(opcode => opcode.code < masked_flag)
}

// The other tests mostly get their bytes from the assembler, so they'd pass if an opcode moved, and
// a program that was saved as bytes changed its meaning. These are copied from the README.
test "the opcodes are the published ones, and there are no others" {
  groups = [
    (0x00, "halt jump move load store length"),
    (0x08, "beq bne blt ble bgt bge"),
    (0x10, "add sub mul div rem min max band bor bxor"),
    (0x20, "vindex vsum vmove vload vstore vgather vscatter vslide"),
    (0x28, "veq vne vlt vle vgt vge"),
    (0x30, "vadd vsub vmul vdiv vrem vmin vmax vand vor vxor"),
    (0x40, "mset mcount mnot mand mor"),
  ]

  var names = Map<u8, Text>()
  for (first, group) in groups {
    for i, name in group.words().list() { names[u8(first + i)] = name }
  }

  for code in 0..0x80 {
    bytes = [u8(code), 0, 0, 0]
    if names.get(u8(code)) is some(name) {
      expect read(bytes, 0).0.opcode.name == name
    } else {
      expect read(bytes, 0) fails BadProgram { offset: 0, flaw: :unknown_opcode }
    }
  }
}

test "unknown bytes are refused" {
  expect "{BadProgram { offset: 1, flaw: :unknown_opcode }}"
    == "the instruction at byte 1 has an unknown opcode"
  expect read([0, 0x7f], 1) fails BadProgram { offset: 1, flaw: :unknown_opcode }
  expect read([0x20, 0x21], 0) fails BadProgram { offset: 0, flaw: :wrong_operands }
  expect read([0xa0, 0x10, 0x10], 0) fails BadProgram { offset: 0, flaw: :wrong_operands }
}
