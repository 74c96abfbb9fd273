// Random programs and machines. They use few registers, so that instructions often depend on each
// other, and mostly safe operands, so that a run seldom faults early.

import chainvec { Design, Machine, Program }
import random { Rng }
import ./helpers { program_of }

pub type Argument = s(Int) | v(Int) | m(Int) | number(Int)
pub data Line { name: Text, arguments: List<Argument>, mask: Int? }

// A program, with a design and a machine to run it on.
pub data Trial { lines: List<Line>, design: Design, machine: Machine }

pub fn loop_trial(edit rng: Rng, passes: Int) -> Trial {
  (lines, design) = (random_loop(edit rng, passes), random_design(edit rng))
  Trial { lines, design, machine: random_machine(edit rng) }
}

// This and `sliding_trial` never fault.
pub fn indexed_trial(edit rng: Rng, passes: Int) -> Trial {
  (lines, design) = (indexed_loop(edit rng, passes), random_design(edit rng))
  Trial { lines, design, machine: small_machine(edit rng) }
}

pub fn sliding_trial(edit rng: Rng, passes: Int) -> Trial {
  (design, machine) = (random_design(edit rng), small_machine(edit rng))
  Trial { lines: sliding_loop(edit rng, passes, machine.length), design, machine }
}

pub fn Trial.program(self) -> Program { program_of(source_of(@lines)) }

const memory_size = 2400

// This register starts with indexes that stay in memory, and is seldom overwritten.
const index_register = 7

// Each letter is an operand: a kind of register, x for a scalar or a number, r for any row, and
// a, d, i, l, p or t for an address, a stride, a row of indexes, a length, places or a target.
const shapes: List<(Text, Text)> = [
  ("vadd vsub vmul vmin vmax vand vor vxor", "vrr"),
  ("vadd vmul vmul vdiv vrem", "vvr"),
  ("vload vstore", "vad"),
  ("vload vstore", "vad"),
  ("vload vstore", "vad"),
  ("vgather vscatter", "vai"),
  ("veq vne vlt vle vgt vge", "mrr"),
  ("vmove", "vr"),
  ("vslide", "vvp"),
  ("vindex", "v"),
  ("vsum", "sv"),
  ("mset", "mx"),
  ("mcount", "sm"),
  ("mnot", "mm"),
  ("mand mor", "mmm"),
  ("add sub mul div rem min max band bor bxor", "sxx"),
  ("move", "sx"),
  ("load store", "sa"),
  ("length", "sl"),
  ("beq bne blt ble bgt bge", "xxt"),
]

pub fn random_program(edit rng: Rng) -> List<Line> {
  size = rng.between(1, 30)
  List.filled_by(size, _ => {
    (names, shape) = shapes[rng.below(shapes.size)]
    name = pick(edit rng, names.words().list())
    is_masked = is_vector(name) and rng.chance(0.4)
    arguments = shape.bytes.map(letter => random_argument(edit rng, letter, size))
    Line { name, arguments, mask: if is_masked { register(edit rng, 8) } else { none } }
  })
}

// A counted loop around a random body, whose addresses move and mostly share a stride. s13 is the
// address, s14 its offset, s15 the count and s12 the stride.
pub fn random_loop(edit rng: Rng, passes: Int) -> List<Line> {
  stride = pick(edit rng, [1, 2, 3, 16, rng.between(2, 17)])
  var lines: List<Line> = [
    line_of("move", [:s(12), :number(stride)]),
    line_of("move", [:s(13), :number(memory_size / 2)]),
    line_of("move", [:s(14), :number(0)]),
    line_of("move", [:s(15), :number(0)]),
  ]

  top = lines.size
  var body = random_program(edit rng)
  body.truncate(rng.between(1, 12))
  if rng.chance(0.4) {
    body.replace_range(body.size / 2, body.size / 2, near_fusion(edit rng))
  }

  for at, line in body {
    var arguments = copy line.arguments
    if arguments[0] is :s(n) and n >= 12 { arguments[0] = :s(3) }
    if is_branch(line.name) { arguments[2] = :number(top + rng.between(at + 1, body.size)) }
    if line.name.ends_with("load") or line.name.ends_with("store") {
      if rng.chance(0.7) { arguments[1] = :s(13) }
      if is_vector(line.name) and rng.chance(0.8) {
        arguments[2] = if rng.chance(0.5) { :s(12) } else { :number(stride) }
      }
    }

    if line.name == "length" and rng.chance(0.5) { arguments[1] = :s(14) }
    lines.push(Line { ..line, arguments })
  }

  lines + [
    line_of("add", [:s(14), :s(14), :number(pick(edit rng, [0, 1, stride, rng.below(40)]))]),
    line_of("rem", [:s(14), :s(14), :number(pick(edit rng, [2, 3, 16, 80]))]),
    line_of("add", [:s(13), :s(14), :number(memory_size / 2)]),
    line_of("add", [:s(15), :s(15), :number(1)]),
    line_of("blt", [:s(15), :number(passes), :number(top)]),
  ]
}

// None of these makes a word much larger, so in a small machine any row can be a list of indexes.
const small_shapes: List<(Text, Text)> = [
  ("vgather vscatter", "vav"),
  ("vload vstore", "vad"),
  ("vload vstore", "vad"),
  ("vmin vmax vxor", "vvv"),
  ("vmul vdiv", "vv1"),
  ("vmul vdiv", "vv1"),
  ("vlt vge", "mvv"),
  ("vsum", "sv"),
  ("load", "sa"),
]

// A counted loop that mixes gathers and scatters with slow rows, for a `small_machine`. Its indexes
// and its masks change from lap to lap, while its scalar addresses stay the same.
fn indexed_loop(edit rng: Rng, passes: Int) -> List<Line> {
  var lines: List<Line> = [line_of("move", [:s(15), :number(0)])]
  for _ in 0..rng.between(2, 12) {
    (names, shape) = pick(edit rng, small_shapes)
    name = pick(edit rng, names.words().list())
    arguments = shape.bytes.map(letter => match letter {
      'v' => Argument.v(rng.below(4))
      'a' => :number(memory_size / 2 + rng.below(20))
      'd' => :number(pick(edit rng, [0, 0, 1, 4, 8, 16]))
      '1' => :number(pick(edit rng, [1, -1]))
      's' => :s(0)
      else => :m(rng.below(2))
    })

    lines.push(Line {
      name,
      arguments,
      mask: if is_vector(name) and rng.chance(0.3) { rng.below(2) } else { none },
    })
  }

  if rng.chance(0.7) { lines.append(slow_chain(edit rng)) }
  changed = Argument.v(rng.below(4))
  lines + [
    if rng.chance(0.5) {
      line_of("vdiv", [changed, changed, :number(2)])
    } else {
      line_of("mset", [:m(0), :s(15)])
    },
    line_of("add", [:s(15), :s(15), :number(1)]),
    line_of("blt", [:s(15), :number(passes), :number(1)]),
  ]
}

// An `indexed_loop` with slides put in among its slow rows, for a `small_machine` of this length.
// A slide's source has often just been produced, and is often overwritten soon after.
fn sliding_loop(edit rng: Rng, passes: Int, length: Int) -> List<Line> {
  var lines = indexed_loop(edit rng, passes)
  for _ in 0..rng.between(1, 5) {
    at = rng.between(1, lines.size - 2)
    source = match lines[at - 1].arguments[0] {
      :v(n) if rng.chance(0.7) => Argument.v(n)
      else => :v(rng.below(4))
    }

    places = Argument.number(rng.between(-length, length))
    var added: List<Line> = [line_of("vslide", [:v(rng.below(4)), source, places])]
    if rng.chance(0.3) { added[0].mask = rng.below(2) }
    (other, address) = (Argument.v(rng.below(4)), Argument.number(memory_size / 2 + rng.below(3)))
    if rng.chance(0.3) { added.push(line_of("load", [:s(0), address])) }
    match rng.below(7) {
      0 | 1 => added.push(line_of("vload", [source, address, :number(pick(edit rng, [0, 1, 4]))]))
      2 => added.push(line_of("vgather", [source, address, other]))
      3 => added.push(line_of(pick(edit rng, ["vmin", "vxor"]), [source, other, other]))
      4 => added.push(line_of("length", [:s(0), :number(rng.between(0, length))]))
      else => {}
    }

    lines.replace_range(at, at, added)
  }

  lines
}

// A slow load's row goes through several units, so it's still being produced and read when the
// memory unit comes free for the gather or the scatter at the end.
fn slow_chain(edit rng: Rng) -> List<Line> {
  var row = Argument.v(rng.below(4))
  var lines: List<Line> = [line_of("vload", [row, :number(memory_size / 2), :number(0)])]
  for name in ["vdiv", "vmul", "vmin", "vxor"] {
    next = Argument.v(rng.below(4))
    other = if name == "vdiv" or name == "vmul" { Argument.number(1) } else { :v(rng.below(4)) }
    lines.push(line_of(name, [next, row, other]))
    if rng.chance(0.7) { row = next }
  }

  name = if rng.chance(0.7) { "vgather" } else { "vscatter" }
  lines + [line_of(name, [:v(rng.below(4)), :number(memory_size / 2), :v(rng.below(4))])]
}

// Every word is small, and rows are mostly short, so that a slow one is still in flight long after.
fn small_machine(edit rng: Rng) -> Machine {
  var machine = random_machine(edit rng)
  machine.length = pick(edit rng, [3, 4, 5, 8, rng.below(4), rng.between(0, 64)])
  for edit word in machine.memory { word = rng.between(-40, 40) }
  for edit row in machine.vectors {
    for edit element in row { element = rng.between(-40, 40) }
  }

  machine
}

// A load, a product and a sum, whose few registers often let them be fused, and often just fail to.
fn near_fusion(edit rng: Rng) -> List<Line> {
  (loaded, product) = (Argument.v(rng.below(2)), Argument.v(rng.below(2)))
  factor = random_argument(edit rng, pick(edit rng, "xxxr".bytes), 0)
  other = random_argument(edit rng, 'r', 0)
  total = random_argument(edit rng, 'v', 0)
  var lines: List<Line> = [
    line_of("vload", [loaded, :number(memory_size / 2), :number(1)]),
    line_of("vmul", [product, loaded, factor]),
    line_of(if rng.chance(0.5) { "vadd" } else { "vsub" }, [total, other, product]),
  ]

  for edit line in lines[1..] {
    if rng.chance(0.3) { line.arguments.swap(1, 2) }
  }

  if rng.chance(0.2) { lines[rng.below(3)].mask = 0 }
  lines
}

pub fn line_of(name: Str, take arguments: List<Argument>) -> Line {
  Line { name, arguments, mask: none }
}

pub fn is_branch(name: Str) -> Bool { ["beq", "bne", "blt", "ble", "bgt", "bge"].has(name) }

pub fn is_indexed(name: Str) -> Bool { name == "vgather" or name == "vscatter" }

pub fn is_vector(name: Str) -> Bool {
  name.starts_with("v") or ["mset", "mcount", "mnot", "mand", "mor"].has(name)
}

fn random_argument(edit rng: Rng, letter: u8, program_size: Int) -> Argument {
  match letter {
    's' => :s(register(edit rng, 16))
    'v' => :v(register(edit rng, 8))
    'm' => :m(register(edit rng, 8))
    'i' => :v(if rng.chance(0.9) { index_register } else { register(edit rng, 8) })
    'p' => :number(pick(edit rng, [rng.between(-5, 5), rng.between(-65, 65), word(edit rng)]))
    't' => :number(rng.between(0, program_size))
    'r' if rng.chance(0.7) => :v(register(edit rng, 8))
    'l' if rng.chance(0.95) => :number(pick(edit rng, [0, 1, 2, 3, 63, 64, 70, rng.below(64)]))
    'a' if rng.chance(0.97) => :number(memory_size / 2 + rng.between(-20, 20))
    'd' if rng.chance(0.97) => :number(pick(edit rng, [0, 1, 1, 4, 16, rng.between(-18, 18)]))
    else => if rng.chance(0.6) { :s(register(edit rng, 16)) } else { :number(word(edit rng)) }
  }
}

fn register(edit rng: Rng, count: Int) -> Int {
  rng.below(if rng.chance(0.85) { 3 } else { count })
}

fn word(edit rng: Rng) -> Int {
  if rng.chance(0.9) { return rng.between(1, 9) * pick(edit rng, [-1, 1]) }
  pick(edit rng, [Int.min_value(), Int.max_value(), Int.wrap(rng.next()), rng.between(-99, 99)])
}

pub fn pick<T: Copy>(edit rng: Rng, choices: [T]) -> T { choices[rng.below(choices.size)] }

pub fn random_machine(edit rng: Rng) -> Machine {
  var machine = Machine { memory: List.filled_by(memory_size, address => address + 1) }
  machine.length = pick(edit rng, [64, 64, 5, rng.below(64)])
  for edit scalar in machine.scalars { scalar = word(edit rng) }
  for edit mask in machine.masks { mask = rng.next() >> pick(edit rng, [0, 0, 0, 60]) }
  for edit row in machine.vectors {
    for edit element in row { element = word(edit rng) }
  }

  for edit index in machine.vectors[index_register] { index = rng.between(-40, 40) }
  machine
}

pub fn random_design(edit rng: Rng) -> Design {
  Design {
    banks: pick(edit rng, [1, 2, 16, 16, 17, 100, rng.between(1, 24)]),
    bank_busy_cycles: pick(edit rng, [1, 4, 8, rng.between(1, 12), rng.between(1, 70)]),
    chaining: rng.chance(0.8),
    logic_latency: rng.between(1, 4),
    add_latency: rng.between(1, 8),
    multiply_latency: rng.between(1, 12),
    divide_latency: rng.between(1, 90),
    memory_latency: rng.between(1, 16),
  }
}

pub fn source_of(lines: [Line]) -> Text {
  lines
    .map(line => {
      arguments = line.arguments.map(argument => match argument {
        :s(n) => "s{n}"
        :v(n) => "v{n}"
        :m(n) => "m{n}"
        :number(n) => "{n}"
      })

      "{line.name} {arguments.join(", ")}" + if line.mask is some(n) { " if m{n}" } else { "" }
    })
    .join("\n")
}
