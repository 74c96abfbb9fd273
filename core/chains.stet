// Finds the commonest chain, which loads a row, scales it and adds it to another, so that a run can
// carry out all three without putting the row down in between:
//
//   vload v0, x, y
//   vmul v1, v0, z
//   vadd v3, v2, v1  # Or vsub.

import ./program { Argument, Instruction, no_mask }

// Marks each load that begins a chain, and puts the chain's operands in the order above. Its other
// instructions stay where they are, since a jump may land on one.
pub fn mark(edit instructions: [Instruction]) {
  for at in 2..instructions.size {
    (load, scale, add) = (instructions[at - 2], instructions[at - 1], instructions[at])
    if load.opcode is not :vload or scale.opcode is not :vmul or add.opcode is not :vadd | :vsub {
      continue
    }

    if load.mask != no_mask or scale.mask != no_mask or add.mask != no_mask { continue }
    if is_same_row(scale.third, load.first) { instructions[at - 1] = swapped(scale) }
    if add.opcode is :vadd and is_same_row(add.second, scale.first) {
      instructions[at] = swapped(add)
    }

    instructions[at - 2].begins_chain = is_chain(load, instructions[at - 1], instructions[at])
  }
}

fn is_chain(load: Instruction, scale: Instruction, add: Instruction) -> Bool {
  is_same_row(scale.second, load.first)
    and not scale.third.is_vector
    and add.second.is_vector
    and is_same_row(add.third, scale.first)
}

fn is_same_row(a: Argument, b: Argument) -> Bool {
  a.is_vector and b.is_vector and a.vector == b.vector
}

fn swapped(instruction: Instruction) -> Instruction {
  Instruction { ..instruction, second: instruction.third, third: instruction.second }
}
