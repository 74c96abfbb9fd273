fn listing(source: Str) -> List<Text> { program.Program.decode(assemble(source)).listing() }

test "labels, comments, masks and spacing" {
  source = """
    # Note: a comment may have a colon.
    top: again_2:
      vadd v1,v2 ,  -9223372036854775808 if m7  # The least number.
      blt s0, s15, end
    \tjump again_2
    end:
    """

  expect listing(source) == ["vadd v1, v2, -9223372036854775808 if m7", "blt s0, s15, 3", "jump 0"]
  expect assemble("").is_empty()
}

fn mistake_in(line: Str) -> Text {
  _ = assemble("top: halt\n\n{line}") catch e { return "{e}" }
  "none"
}

test mistake_in {
  "vfma v0, v1, v2"              => "line 3: there's no instruction named 'vfma'"
  ","                            => "line 3: there's no instruction named ','"
  "move s16, 1"                  => "line 3: 's16' isn't a register, a number or a label"
  "vindex v8"                    => "line 3: 'v8' isn't a register, a number or a label"
  "move s0, 9223372036854775808" => "line 3: '9223372036854775808' isn't a register, a number or a label"
  "jump nowhere"                 => "line 3: 'nowhere' isn't a register, a number or a label"
  "s1: halt"                     => "line 3: 's1' can't be a label"
  "2nd: halt"                    => "line 3: '2nd' can't be a label"
  ": halt"                       => "line 3: '' can't be a label"
  "top: halt"                    => "line 3: the label 'top' is already in use"
  "vadd v0, v1"                  => "line 3: the operands or the mask don't suit vadd"
  "halt 1"                       => "line 3: the operands or the mask don't suit halt"
  "vindex v0 if v1"              => "line 3: the operands or the mask don't suit vindex"
  "add s0, s0, 1 if m0"          => "line 3: the operands or the mask don't suit add"
  "jump 3"                       => "line 3: there's no instruction 3 to jump to"
  "jump -1"                      => "line 3: there's no instruction -1 to jump to"
  "jump 2"                       => "none"
}

fn outcome_of(source: Str) -> Text {
  bytes = assemble(source) catch e { return "{e}" }
  program.Program.decode(bytes).listing().join(" / ")
}

test "a label is only a jump's target" {
  expect outcome_of("load s0, table\nhalt\ntable: halt")
    == "line 1: the label 'table' can only be a jump's target"
  expect outcome_of("v8: halt\nvadd v0, v8, v0")
    == "line 2: the label 'v8' can only be a jump's target"
  expect outcome_of("a: halt\nb: blt b, a, a")
    == "line 2: the label 'b' can only be a jump's target"
  expect outcome_of("top: add s0, s0, 1\nblt s0, 3, top\njump end\nend:")
    == "add s0, s0, 1 / blt s0, 3, 0 / jump 3"
}

test "a misplaced label is reported ahead of a later line's wrong instruction" {
  expect outcome_of("top: move s0, top\nbogus")
    == "line 1: the label 'top' can only be a jump's target"
}

test "a line with a misplaced label and another mistake is refused for the other" {
  expect outcome_of("top: move top, 1") == "line 1: the operands or the mask don't suit move"
  expect outcome_of("top: blt top, 1, 9") == "line 1: there's no instruction 9 to jump to"
  expect outcome_of("top: add s0, top, x") == "line 1: 'x' isn't a register, a number or a label"
}

// Every way to fill a number of places with these words.
fn arrangements(words: [Text], places: Int) -> List<List<Text>> {
  var all: List<List<Text>> = [[]]
  for _ in 0..places {
    all = all.flat_map(start => words.map(word => start + [word]))
  }

  all
}

// Each line is compared with the same one written in numbers, so this holds for any opcode that's
// added later too.
test "no label becomes an address, a stride or a value, in any operand of any opcode" {
  (opcode, mask) = (each(Opcode.all), each("", " if m0"))
  numbers = Map.of_pairs([("top", "0"), ("v8", "2")])
  is_jump = ["jump", "beq", "bne", "blt", "ble", "bgt", "bge"].has(opcode.name)
  template = "top: halt\n{opcode.name} OPERANDS{mask}\nv8:"
  for words in arrangements(["s0", "v0", "m0", "1", "9", "top", "v8"], opcode.roles.size) {
    in_numbers = words.map(word => numbers.get(word) else word)
    var expected = outcome_of(template.replace("OPERANDS", in_numbers.join(", ")))
    values = if is_jump { words[..words.size - 1] } else { words[..] }
    if expected.starts_with("halt")
        and values.first_where(word => numbers.has(word)) is some(label) {
      expected = "line 2: the label '{label}' can only be a jump's target"
    }

    expect outcome_of(template.replace("OPERANDS", words.join(", "))) == expected
  }
}

test "a lone carriage return ends a line" {
  expect outcome_of("# Two moves\rmove s0, 7 # seven\rmove s1, 8") == "move s0, 7 / move s1, 8"
  expect outcome_of("move s0, 7\r\r\nhalt\n\rbogus")
    == "line 5: there's no instruction named 'bogus'"
}

table Ending | text: Str {
  lf         | "\n"
  crlf       | "\r\n"
  cr         | "\r"
}

table Sample | text: Str {
  empty      | ""
  blank      | " \t"
  comment    | "# halt"
  plain      | "add s0, s0, 1"
  commented  | "move s1, 8  # Note: eight."
  label      | "top:"
  branch     | "blt s0, 3, top"
  unknown    | "bogus"
}

test "text assembles the same, or is refused the same, with any mixture of line endings" (
  lines: List<(Sample, Ending)>,
  last: Sample,
) {
  var mixed = "", plain = ""
  for (sample, ending) in lines {
    // A CR straight before an LF is one ending, so a space keeps an empty line between the two.
    is_joined = mixed.ends_with("\r") and sample is :empty and ending is :lf
    mixed.add("{if is_joined { " " } else { sample.text }}{ending.text}")
    plain.add("{sample.text}\n")
  }

  expect outcome_of(mixed + last.text) == outcome_of(plain + last.text)
}

test "each line ending counts once in a message, in any run of them" {
  for characters in arrangements(["\r", "\n", "#"], each(0..=6)) {
    text = characters.join("") + " \n"
    endings = text.count("\r") + text.count("\n") - text.count("\r\n")
    expect outcome_of("{text}bogus") == "line {endings + 1}: there's no instruction named 'bogus'"
  }
}

test "a byte order mark is skipped, with any line ending" {
  expect outcome_of("\u{feff}halt{each(Ending.all).text}halt") == "halt / halt"
}

test "the assembler and the decoder accept the same statements" (
  operands: [Operand; 3],
  mask: Mask?,
) {
  for opcode in Opcode.all {
    statement = Statement { opcode, operands: copy operands[..opcode.roles.size], mask }
    var bytes = List<u8>()
    format.write(statement, edit bytes)
    decoded = program.Program.decode(bytes) catch _ {
      expect assemble("{statement}") fails BadAssembly { .. }
      continue
    }

    expect assemble(decoded.listing().join("\n")) == bytes
  }
}

test "a comma inside a number makes two numbers" {
  expect listing("vload v0, 1,024") == ["vload v0, 1, 24"]
}
