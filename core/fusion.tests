import ./assembler
import ./program { Program, instructions_of }

fn begins_fusion(rest: Str) -> Bool {
  instructions_of(Program.decode(assembler.assemble("vload v0, 0, 1\n{rest}")))[0].begins_fusion
}

test begins_fusion {
  "vmul v0, v0, s1\nvadd v1, v1, v0"      => true
  "vmul v2, 3, v0\nvadd v1, v2, v1"       => true
  "vmul v0, v0, 3\nvsub v1, v1, v0"       => true
  "vmul v0, v0, 3\nvsub v1, v0, v1"       => false
  "vmul v0, v0, v2\nvadd v1, v1, v0"      => false
  "vmul v0, v2, 3\nvadd v1, v1, v0"       => false
  "vmul v0, v0, 3\nvadd v1, 5, v0"        => false
  "vmul v0, v0, 3\nvadd v1, v1, v0 if m0" => false
  "vmul v0, v0, 3"                        => false
}
