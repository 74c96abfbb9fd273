test "the vector instructions are those from 0x20 up, as README.md says" {
  opcode = each(Opcode.all)
  expect opcode.is_vector == (opcode.code >= 0x20)
}

test "a target is only ever an opcode's last operand" {
  opcode = each(Opcode.all)
  expect opcode.target_position() == opcode.roles.find(:target)
}
