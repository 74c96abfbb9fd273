// Turns assembly text into a program's bytes. Each part of a line is optional:
//
//   again: vadd v2, v0, v1 if m0  # A comment.
//
// A label stands for the number of the next instruction, and can only be a jump's target.

import ./format { Mask, Operand, Scalar, Statement, Vector }
import ./opcodes { Opcode }
import ./program

// Why some text isn't a program. Lines are numbered from 1.
pub data BadAssembly { line: Int, mistake: Mistake }

pub type Mistake =
  | unknown_instruction(Text)
  | unknown_operand(Text)
  | bad_label(Text)
  | repeated_label(Text)
  | wrong_operands(Text)
  | wrong_target(Int)
  | misplaced_label(Text)

BadAssembly is Shown {
  fn text(self) -> Text {
    match @mistake {
      :unknown_instruction(name) => "line {@line}: there's no instruction named '{name}'"
      :unknown_operand(word) => "line {@line}: '{word}' isn't a register, a number or a label"
      :bad_label(name) => "line {@line}: '{name}' can't be a label"
      :repeated_label(name) => "line {@line}: the label '{name}' is already in use"
      :wrong_operands(name) => "line {@line}: the operands or the mask don't suit {name}"
      :wrong_target(target) => "line {@line}: there's no instruction {target} to jump to"
      :misplaced_label(name) => "line {@line}: the label '{name}' can only be a jump's target"
    }
  }
}

// A line that has an instruction, without its labels and its comment.
type Line { number: Int, code: Str }

pub fn assemble(source: Str) -> List<u8> fails BadAssembly {
  // A lone CR ends a line too, though `lines` doesn't split there.
  with_line_feeds = source.replace("\r\n", "\n").replace("\r", "\n")
  var labels = Map<Text, Int>(), lines = List<Line>()
  for index, text in with_line_feeds.lines() {
    line = index + 1
    var code = text.cut('#').0.trim()
    while code.cut(':') is (label, some(rest)) {
      decreases code.size

      if not is_label(label) { fail BadAssembly { line, mistake: :bad_label(label) } }
      if labels.has(label) { fail BadAssembly { line, mistake: :repeated_label(label) } }
      labels[label] = lines.size
      code = rest.trim()
    }

    if not code.is_empty() { lines.push(Line { number: line, code }) }
  }

  var bytes = List<u8>()
  for line in lines {
    format.write(checked_statement(line, labels, lines.size), edit bytes)
  }

  bytes
}

fn checked_statement(line: Line, labels: Map<Text, Int>, program_size: Size) -> Statement {
  spaced = line.code.replace(",", " ")
  words = spaced.words().list()
  statement = parse_statement(words, line, labels)
  instruction =
    program.instruction_of(statement) else fail line.error(:wrong_operands(statement.opcode.name))
  if program.target_of(instruction) is some(target) and not (0 <= target <= program_size) {
    fail line.error(:wrong_target(target))
  }

  // This comes last, so that it's only reported where a number would have been accepted.
  for position, word in words[1..] {
    if labels.has(word) and statement.opcode.target_position() != position {
      fail line.error(:misplaced_label(word))
    }
  }

  statement
}

fn parse_statement(words: [Str], line: Line, labels: Map<Text, Int>) -> Statement {
  name = words.first() else fail line.error(:unknown_instruction(line.code))
  opcode = Opcode.from_name(name) else fail line.error(:unknown_instruction(name))

  var statement = Statement { opcode, operands: [] }
  var operands = words[1..]
  if operands is [.., "if", last] {
    :mask(mask) = parse_operand(last, line, labels) else fail line.error(:wrong_operands(name))
    statement.mask = mask
    operands = operands[..operands.size - 2]
  }

  for word in operands { statement.operands.push(parse_operand(word, line, labels)) }
  statement
}

fn parse_operand(word: Str, line: Line, labels: Map<Text, Int>) -> Operand {
  if parse_register(word) is some(register) { return register }
  :number(word.to_int() else labels.get(word) else fail line.error(:unknown_operand(word)))
}

fn parse_register(word: Str) -> Operand? {
  if register_number(word, "s") is some(number) { return :scalar(try Scalar.of(number)) }
  if register_number(word, "v") is some(number) { return :vector(try Vector.of(number)) }
  :mask(try Mask.of(try register_number(word, "m")))
}

fn register_number(word: Str, prefix: Str) -> u64? { (try word.strip_prefix(prefix)).to_u64() }

// A label can't look like anything else that may follow an instruction's name.
fn is_label(name: Str) -> Bool {
  first = name.get(0) else return false
  not first.is_digit()
    and name.bytes.all(byte => byte.is_letter() or byte.is_digit() or byte == '_')
    and name != "if"
    and parse_register(name) is none
}

fn Line.error(self, take mistake: Mistake) -> BadAssembly { BadAssembly { line: @number, mistake } }
