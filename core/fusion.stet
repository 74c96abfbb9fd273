// A shortcut on the host. Programs often load a row, scale it and add it to another, and a run
// *fuses* those three, carrying them out without putting the row down in between:
//
//   vload v0, x, y
//   vmul v1, v0, z
//   vadd v3, v2, v1  # Or vsub.
//
// That has nothing to do with the processor's chaining. Each of the three is timed as usual.

import ./program { Argument, Instruction, no_mask }

// Marks each load that can be fused, and puts the others' operands in the order above. They stay
// where they are, since a jump may land on one.
pub fn mark(edit instructions: [Instruction]) {
  proved require every instruction in instructions { not instruction.begins_fusion }
  claim are_whole(instructions) and are_alike(old instructions, instructions)

  for at in 2..instructions.size {
    (load, scale, add) = (instructions[at - 2], instructions[at - 1], instructions[at])
    if load.opcode is not :vload or scale.opcode is not :vmul or add.opcode is not :vadd | :vsub {
      continue
    }

    if load.mask != no_mask or scale.mask != no_mask or add.mask != no_mask { continue }
    if is_same_row(scale.third, load.first) { instructions[at - 1] = swapped(scale) }
    if add.opcode is :vadd and is_same_row(add.second, scale.first) {
      instructions[at] = swapped(add)
    }

    instructions[at - 2].begins_fusion = can_fuse(load, instructions[at - 1], instructions[at])
  }
}

fn can_fuse(load: Instruction, scale: Instruction, add: Instruction) -> Bool {
  is_same_row(scale.second, load.first)
    and not scale.third.is_vector
    and add.second.is_vector
    and is_same_row(add.third, scale.first)
}

fn is_same_row(a: Argument, b: Argument) -> Bool {
  a.is_vector and b.is_vector and a.vector == b.vector
}

fn swapped(instruction: Instruction) -> Instruction {
  Instruction { ..instruction, second: instruction.third, third: instruction.second }
}

// Each load that's marked is followed by its scaling and its sum, and none of the three has a mask.
pub spec fn are_whole(instructions: [Instruction]) -> Bool {
  every at, load in instructions {
    not load.begins_fusion
      or (at + 2 < instructions.size and is_whole(load, instructions[at + 1], instructions[at + 2]))
  }
}

spec fn is_whole(load: Instruction, scale: Instruction, add: Instruction) -> Bool {
  load.opcode is :vload
    and scale.opcode is :vmul
    and add.opcode is :vadd | :vsub
    and load.mask == no_mask
    and scale.mask == no_mask
    and add.mask == no_mask
    and can_fuse(load, scale, add)
}

// Only the operands of a product or a sum are ever swapped.
spec fn are_alike(before: [Instruction], after: [Instruction]) -> Bool {
  before.size == after.size and every at, now in after {
    was = before[at]
    is_kept = now.second == was.second and now.third == was.third
    is_swapped = now.second == was.third and now.third == was.second
    now.opcode == was.opcode
      and now.mask == was.mask
      and now.first == was.first
      and (is_kept or (is_swapped and now.opcode is :vmul | :vadd))
  }
}
