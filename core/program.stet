// Checks a program's bytes once, and turns them into instructions that are ready to run.

import ./format { BadProgram, Mask, Opcode, Operand, Scalar, Statement, Vector }
import ./needs { Needs, needs_of }

pub type Arithmetic = add | sub | mul | div | rem | min | max | bit_and | bit_or | bit_xor
pub type Comparison = eq | ne | lt | le | gt | ge

// A number may stand wherever a scalar register is read.
pub type Value = register(Scalar) | number(Int)

// A row of elements: a vector register's, or one value for them all.
pub type Source = vector(Vector) | repeated(Value)

// A case holds its operands in the order that they're written, so a destination comes first.
pub type Instruction =
  | halt
  | jump(Int)
  | branch(Comparison, Value, Value, Int)
  | move(Scalar, Value)
  | arithmetic(Arithmetic, Scalar, Value, Value)
  | load(Scalar, Value)
  | store(Value, Value)
  | set_length(Scalar, Value)
  | vector(VectorInstruction, Mask?)

pub type VectorInstruction =
  | index(Vector)
  | sum(Scalar, Vector)
  | move(Vector, Source)
  | arithmetic(Arithmetic, Vector, Source, Source)
  | compare(Comparison, Mask, Source, Source)
  | load(Vector, Value, Value)
  | store(Vector, Value, Value)
  | set_mask(Mask, Value)
  | count(Scalar, Mask)
  | mask_not(Mask, Mask)
  | mask_and(Mask, Mask, Mask)
  | mask_or(Mask, Mask, Mask)

pub data Step { instruction: Instruction, needs: Needs }

// A program whose every instruction is well formed. Instructions are numbered from 0.
pub type Program { statements: List<Statement>, steps: List<Step> }

// Checks a program's bytes. A jump may go to any instruction, or just past the last, which halts.
pub fn Program.decode(bytes: [u8]) -> Program fails BadProgram {
  claim never panics
  claim terminates

  var program = Program { statements: [], steps: [] }
  var jumps = List<(Size, Int)>(), offset: Size = 0
  while offset < bytes.size {
    decreases bytes.size - offset

    (statement, next) = format.read(bytes, offset)
    instruction = instruction_of(statement) else fail BadProgram { offset, flaw: :wrong_operands }
    if target_of(instruction) is some(target) { jumps.push((offset, target)) }
    needs = needs_of(statement, is_vector: instruction is :vector(_, _))
    program.steps.push(Step { instruction, needs })
    program.statements.push(statement)
    offset = next
  }

  for (at, target) in jumps {
    if target < 0 or target > program.steps.size {
      fail BadProgram { offset: at, flaw: :wrong_target }
    }
  }

  program
}

// Returns each instruction as a line of assembly, with numbers in place of labels.
pub fn Program.listing(self) -> List<Text> { @statements.map(statement => "{statement}") }

// This isn't a method, so that the package's users don't see it.
pub fn steps_of(program: Program) -> [Step] { program.steps }

pub fn target_of(instruction: Instruction) -> Int? {
  match instruction {
    :jump(target) | :branch(_, _, _, target) => target
    else => none
  }
}

// Returns none if the operands don't suit the opcode, or a scalar instruction has a mask.
pub fn instruction_of(statement: Statement) -> Instruction? {
  Statement { opcode, operands, mask } = statement
  if vector_instruction_of(opcode, operands) is some(instruction) {
    return :vector(instruction, mask)
  }

  if mask is not none { return none }

  match (opcode, operands[..]) {
    (:halt, []) => :halt
    (:jump, [:number(target)]) => :jump(target)
    (:move, [:scalar(to), a]) => :move(to, try value_of(a))
    (:load, [:scalar(to), a]) => :load(to, try value_of(a))
    (:store, [a, b]) => :store(try value_of(a), try value_of(b))
    (:length, [:scalar(to), a]) => :set_length(to, try value_of(a))
    (:beq | :bne | :blt | :ble | :bgt | :bge, [a, b, :number(target)]) =>
      :branch(try comparison_of(opcode), try value_of(a), try value_of(b), target)
    (:add | :sub | :mul | :div | :rem | :min | :max | :band | :bor | :bxor, [:scalar(to), a, b]) =>
      :arithmetic(try arithmetic_of(opcode), to, try value_of(a), try value_of(b))
    else => none
  }
}

fn vector_instruction_of(opcode: Opcode, operands: [Operand]) -> VectorInstruction? {
  match (opcode, operands) {
    (:vindex, [:vector(to)]) => :index(to)
    (:vsum, [:scalar(to), :vector(a)]) => :sum(to, a)
    (:vmove, [:vector(to), a]) => :move(to, try source_of(a))
    (:vload, [:vector(to), a, b]) => :load(to, try value_of(a), try value_of(b))
    (:vstore, [:vector(from), a, b]) => :store(from, try value_of(a), try value_of(b))
    (:veq | :vne | :vlt | :vle | :vgt | :vge, [:mask(to), a, b]) =>
      :compare(try comparison_of(opcode), to, try source_of(a), try source_of(b))
    (
      :vadd | :vsub | :vmul | :vdiv | :vrem | :vmin | :vmax | :vand | :vor | :vxor,
      [:vector(to), a, b],
    ) => :arithmetic(try arithmetic_of(opcode), to, try source_of(a), try source_of(b))
    (:mset, [:mask(to), a]) => :set_mask(to, try value_of(a))
    (:mcount, [:scalar(to), :mask(a)]) => :count(to, a)
    (:mnot, [:mask(to), :mask(a)]) => :mask_not(to, a)
    (:mand, [:mask(to), :mask(a), :mask(b)]) => :mask_and(to, a, b)
    (:mor, [:mask(to), :mask(a), :mask(b)]) => :mask_or(to, a, b)
    else => none
  }
}

fn value_of(operand: Operand) -> Value? {
  match operand {
    :scalar(register) => :register(register)
    :number(number) => :number(number)
    :vector(_) | :mask(_) => none
  }
}

fn source_of(operand: Operand) -> Source? {
  if operand is :vector(register) { :vector(register) } else { :repeated(try value_of(operand)) }
}

table arithmetic_of(opcode: Opcode) -> Arithmetic? {
  :add or :vadd  => :add
  :sub or :vsub  => :sub
  :mul or :vmul  => :mul
  :div or :vdiv  => :div
  :rem or :vrem  => :rem
  :min or :vmin  => :min
  :max or :vmax  => :max
  :band or :vand => :bit_and
  :bor or :vor   => :bit_or
  :bxor or :vxor => :bit_xor
  else           => none
}

table comparison_of(opcode: Opcode) -> Comparison? {
  :beq or :veq => :eq
  :bne or :vne => :ne
  :blt or :vlt => :lt
  :ble or :vle => :le
  :bgt or :vgt => :gt
  :bge or :vge => :ge
  else         => none
}
