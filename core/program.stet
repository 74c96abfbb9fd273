// Checks a program's bytes once, and turns them into instructions that are ready to run.

import ./fusion
import ./format { BadProgram, Operand, Statement, mask_count, scalar_count, vector_count }
import ./needs { Needs, Slide, needs_of, slot_of }
import ./opcodes { Opcode, Role }

// A run keeps an extra scalar that's always 0, and an extra mask that's always on. They stand in
// for a register that an instruction doesn't name, so that it needn't test for one.
pub const no_scalar: u8 = scalar_count
pub const no_mask: u8 = mask_count

// An operand of any kind. As a word, it's its scalar register plus its number.
pub data Argument {
  scalar: u8 where it <= no_scalar = no_scalar,
  vector: u8 where it < vector_count = 0,
  mask: u8 where it < mask_count = 0,
  is_vector: Bool = false,
  number: Int = 0,
}

// The operands are in the order that they're written, so a destination comes first.
pub data Instruction {
  opcode: Opcode,
  mask: u8 where it <= no_mask,
  first: Argument,
  second: Argument,
  third: Argument,
  begins_fusion: Bool = false,
} where not (opcode.writes_scalar() and first.scalar == no_scalar)

// A program whose every instruction is well formed. Instructions are numbered from 0.
pub type Program {
  statements: List<Statement>,
  instructions: List<Instruction>,
  needs: List<Needs>,
  // From each instruction, where the next gather or scatter is, or the end.
  next_indexed: List<Size>,
}
  claim @instructions.size == @statements.size and @needs.size == @statements.size
  claim every at, statement in @statements { @needs[at].are_those_of(statement) }
  claim every at, instruction in @instructions { is_timed_as(instruction, @needs[at]) }
  claim every at, instruction in @instructions {
    instruction.mask == (@statements[at].mask else no_mask)
  }
  claim every instruction in @instructions { jumps_within(instruction, @instructions.size) }
  claim fusion.are_whole(@instructions)
  claim are_next_indexed(@next_indexed, @instructions)

// A trace holds a program, so other packages need this to compare traces.
Program is Equal

// Checks a program's bytes. A jump may go to any instruction, or just past the last, which halts.
pub fn Program.decode(bytes: [u8]) -> Program fails BadProgram {
  claim never panics
  claim terminates

  var statements = List<Statement>(), instructions = List<Instruction>(), needs = List<Needs>()
  var jumps = List<(Size, Int)>(), offset: Size = 0
  while offset < bytes.size {
    invariant instructions.size == statements.size and needs.size == statements.size
    invariant every instruction in instructions {
      if target_of(instruction) is some(target) {
        any jump in jumps { jump.1 == target }
      }
    }

    decreases bytes.size - offset

    (statement, next) = format.read(bytes, offset)
    (instruction, its_needs) = prepare(statement)
      else fail BadProgram { offset, flaw: :wrong_operands }
    if target_of(instruction) is some(target) { jumps.push((offset, target)) }
    instructions.push(instruction)
    needs.push(its_needs)
    statements.push(statement)
    offset = next
  }

  for (at, target) in jumps {
    if target < 0 or target > instructions.size {
      fail BadProgram { offset: at, flaw: :wrong_target }
    }
  }

  fusion.mark(edit instructions)
  next_indexed = find_next_indexed(instructions)
  Program { statements, instructions, needs, next_indexed }
}

// Returns what the machine and the timer each need of a statement, or none if it isn't well formed.
inline fn prepare(statement: Statement) -> (Instruction, Needs)? {
  claim never panics
  claim if result is some((instruction, needs)) {
    needs.are_those_of(statement)
      and is_timed_as(instruction, needs)
      and instruction.mask == (statement.mask else no_mask)
      and not instruction.begins_fusion
  }

  (try instruction_of(statement), needs_of(statement))
}

fn find_next_indexed(instructions: [Instruction]) -> List<Size> {
  claim never panics
  claim are_next_indexed(result, instructions)

  var positions = List.filled(instructions.size, Size(0)), next: Size = instructions.size
  for at, instruction in reverse instructions {
    invariant at <= next <= instructions.size and positions.size == instructions.size
    invariant every between in at..next { not instructions[between].opcode.is_indexed() }

    if instruction.opcode.is_indexed() { next = at }
    positions[at] = next
  }

  positions
}

// Returns each instruction as a line of assembly, with numbers in place of labels.
pub fn Program.listing(self) -> List<Text> { @statements.map(statement => "{statement}") }

// These aren't methods, so that the package's users don't see them.
pub fn line_of(program: Program, at: Int) -> Text { "{program.statements[at]}" }
pub fn instructions_of(program: Program) -> [Instruction] { program.instructions }
pub fn all_needs_of(program: Program) -> [Needs] { program.needs }
pub fn next_indexed_of(program: Program) -> [Size] { program.next_indexed }

pub fn target_of(instruction: Instruction) -> Int? {
  position = try instruction.opcode.target_position()
  [instruction.first.number, instruction.second.number, instruction.third.number][position]
}

// Returns none if the operands don't suit the opcode, or a scalar instruction has a mask.
pub fn instruction_of(statement: Statement) -> Instruction? {
  claim if result is some(instruction) {
    instruction.opcode == statement.opcode
      and instruction.mask == (statement.mask else no_mask)
      and statement.operands.size <= 3
      and every i, operand in statement.operands {
        [instruction.first, instruction.second, instruction.third][i] == argument_of(operand)
      }
  }

  Statement { opcode, operands, mask } = statement
  roles = opcode.roles
  if operands.size != roles.size or (mask is not none and not opcode.is_vector) { return none }

  var arguments = [Argument {}; 3]
  for i, operand in operands {
    invariant every done in 0..i {
      suits(operands[done], roles[done]) and arguments[done] == argument_of(operands[done])
    }

    if not suits(operand, roles[i]) { return none }
    arguments[i] = argument_of(operand)
  }

  Instruction {
    opcode,
    mask: if mask is some(register) { u8(register) } else { no_mask },
    first: arguments[0],
    second: arguments[1],
    third: arguments[2],
  }
}

fn suits(operand: Operand, role: Role) -> Bool {
  match operand {
    :scalar(_) => role is :scalar | :value | :row
    :vector(_) => role is :vector | :row
    :mask(_) => role is :mask
    :number(_) => role is :number | :value | :row | :target
  }
}

fn argument_of(operand: Operand) -> Argument {
  match operand {
    :scalar(register) => Argument { scalar: u8(register) }
    :vector(register) => Argument { vector: u8(register), is_vector: true }
    :mask(register) => Argument { mask: u8(register) }
    :number(number) => Argument { number }
  }
}

// Whether any of a program's instructions has this opcode.
pub spec fn has_opcode(program: Program, opcode: Opcode) -> Bool {
  any instruction in program.instructions { instruction.opcode == opcode }
}

// If it has a target, that's one of this many instructions, or just past the last.
pub spec fn jumps_within(instruction: Instruction, size: Int) -> Bool {
  if target_of(instruction) is some(target) { 0 <= target <= size } else { true }
}

spec fn are_next_indexed(positions: [Size], instructions: [Instruction]) -> Bool {
  positions.size == instructions.size
    and every at, next in positions { is_next_indexed(next, at, instructions) }
}

spec fn is_next_indexed(next: Int, at: Int, instructions: [Instruction]) -> Bool {
  0 <= at <= next <= instructions.size
    and (next > at or (at < instructions.size and instructions[at].opcode.is_indexed()))
    and every between in at..next { not instructions[between].opcode.is_indexed() }
}

// Whether the timer takes an instruction for what it is.
pub spec fn is_timed_as(instruction: Instruction, needs: Needs) -> Bool {
  Instruction { opcode, second, third, .. } = instruction
  (needs.unit is :memory) == (opcode is :load | :store | :vload | :vstore | :vgather | :vscatter)
    and needs.sets_length == (opcode is :length)
    and needs.is_vector == opcode.is_vector
    and needs.slide
      == if opcode is :vslide {
        Slide { source: slot_of(:vector(second.vector)), places: third.number }
      } else {
        Slide {}
      }
    and match opcode {
      :load | :store => needs.fixed_stride == 0
      :vload | :vstore if third.scalar == no_scalar => needs.fixed_stride == third.number
      :vload | :vstore => needs.fixed_stride is none
      else => true
    }
}
