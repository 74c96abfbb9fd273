// A plain version of what instructions do, which goes one element at a time. It's written from the
// README, and uses only the package's data types.

import chainvec { Cause, Fault, Machine }
import ./random_programs { Argument, Line, is_branch, is_indexed, is_vector }

pub type Write =
  | scalar(Int, Int)
  | element(Int, Int, Int)
  | bit(Int, Int, Bool)
  | word(Int, Int)
  | term(Int)  // One element's share of a sum or a count.

// An instruction that ran, with the scalars and the length that it found. A gather or a scatter
// also has the index of each element, or none for one that's masked off.
pub data Ran { at: Int, line: Line, scalars: [Int; 16], length: Int, indexes: List<Int?> }

pub data PlainRun { history: List<Ran>, fault: Fault? }

data Refusal { cause: Cause }

pub fn plain_run(lines: [Line], edit machine: Machine, limit: Int) -> PlainRun {
  var history = List<Ran>(), at = 0
  while at < lines.size {
    if history.size == limit {
      return PlainRun { history, fault: Fault { instruction: at, cause: :limit_reached } }
    }

    line = lines[at]
    ran = Ran {
      at,
      line,
      scalars: machine.scalars,
      length: machine.length,
      indexes: indexes_of(line, machine),
    }

    var writes = List<Write>()
    for i in 0..element_count(ran) {
      write = write_of(ran, i, ran.scalars, machine) catch refusal {
        element = if is_vector(line.name) { some(i) } else { none }
        return PlainRun { history, fault: Fault { instruction: at, cause: refusal.cause, element } }
      }

      if write is some(found) { writes.push(found) }
    }

    for write in writes + total_of(line, writes) { apply(write, edit machine) }
    if line.name == "length" and writes is [:scalar(_, granted)] { machine.length = granted }
    at = target_of(line, machine) else at + 1
    history.push(ran)
  }

  PlainRun { history, fault: none }
}

fn indexes_of(line: Line, machine: Machine) -> List<Int?> {
  if not is_indexed(line.name) { return [] }
  List.filled_by(machine.length, i => {
    if is_masked_off(line, i, machine) {
      none
    } else {
      some(operand(line.arguments[2], i, machine.scalars, machine))
    }
  })
}

fn is_masked_off(line: Line, i: Int, machine: Machine) -> Bool {
  line.mask is some(mask) and operand(:m(mask), i, machine.scalars, machine) == 0
}

pub fn element_count(ran: Ran) -> Int {
  if is_vector(ran.line.name) { ran.length } else { 1 }
}

// Returns the element of its source that element i of a slide reads, if there is one.
pub fn slid_from(ran: Ran, i: Int) -> Int? {
  if ran.line.name != "vslide" { return none }
  :number(places) = ran.line.arguments[2] else panic("a slide is by a number")
  from = i128(i) + places
  if 0 <= from < ran.length { Int(from) } else { none }
}

// Returns what one element of an instruction writes, if anything.
pub fn write_of(ran: Ran, i: Int, scalars: [Int; 16], machine: Machine) -> Write? {
  line = ran.line
  if is_masked_off(line, i, machine) { return none }
  x = line.arguments.map(argument => operand(argument, i, scalars, machine))
  value = match line.name[..] {
    "beq" | "bne" | "blt" | "ble" | "bgt" | "bge" => return none
    "store" => return :word(address(x[1], 0, 0, machine), x[0])
    "vstore" => return :word(address(x[1], x[2], i, machine), x[0])
    "vscatter" => return :word(address(x[1], x[2], 1, machine), x[0])
    "vsum" | "mcount" => return :term(x[1])
    "load" => machine.memory[address(x[1], 0, 0, machine)]
    "vload" => machine.memory[address(x[1], x[2], i, machine)]
    "vgather" => machine.memory[address(x[1], x[2], 1, machine)]
    "move" | "vmove" => x[1]
    "vslide" => slid_from(ran, i).map(j => operand(line.arguments[1], j, scalars, machine)) else 0
    "length" => if x[1] < 0 {
      fail Refusal { cause: :negative_length(x[1]) }
    } else {
      min(x[1], 64)
    }
    "vindex" => i
    "mset" => (x[1] >> i) & 1
    "mnot" => 1 - x[1]
    "veq" | "vne" | "vlt" | "vle" | "vgt" | "vge" => Int(holds(line.name[1..], x[1], x[2]))
    else => Int.wrap(exact(line.name, x[1], x[2]))
  }

  match line.arguments[0] {
    :s(n) => :scalar(n, value)
    :v(n) => :element(n, i, value)
    :m(n) => :bit(n, i, value == 1)
    :number(_) => panic("a number is never a destination")
  }
}

// Returns the write that ends a sum or a count, and none for other instructions.
pub fn total_of(line: Line, writes: [Write]) -> List<Write> {
  if line.name != "vsum" and line.name != "mcount" { return [] }
  :s(n) = line.arguments[0] else panic("a total goes to a scalar")
  var total = i128(0)
  for write in writes {
    if write is :term(term) { total += term }
  }

  [:scalar(n, Int.wrap(total))]
}

pub fn apply(write: Write, edit machine: Machine) {
  match write {
    :scalar(n, value) => machine.scalars[n] = value
    :element(n, i, value) => machine.vectors[n][i] = value
    :bit(n, i, true) => machine.masks[n] |= u64(1) << i
    :bit(n, i, false) => machine.masks[n] &= ~(u64(1) << i)
    :word(at, value) => machine.memory[at] = value
    :term(_) => {}
  }
}

pub fn operand(argument: Argument, i: Int, scalars: [Int; 16], machine: Machine) -> Int {
  match argument {
    :s(n) => scalars[n]
    :v(n) => machine.vectors[n][i]
    :m(n) => Int((machine.masks[n] >> i) % 2)
    :number(n) => n
  }
}

fn address(base: Int, stride: Int, i: Int, machine: Machine) -> Int {
  at = i128(base) + i128(stride) * i
  if at < 0 or at >= machine.memory.size { fail Refusal { cause: :bad_address(at) } }
  Int(at)
}

fn exact(name: Str, a: i128, b: i128) -> i128 {
  match name {
    "add" | "vadd" => a + b
    "sub" | "vsub" => a - b
    "mul" | "vmul" => a * b
    "div" | "vdiv" | "rem" | "vrem" if b == 0 => fail Refusal { cause: :zero_divisor }
    "div" | "vdiv" => a / b
    "rem" | "vrem" => a % b
    "min" | "vmin" => if a < b { a } else { b }
    "max" | "vmax" => if a < b { b } else { a }
    "band" | "vand" | "mand" => a & b
    "bor" | "vor" | "mor" => a | b
    "bxor" | "vxor" => a ^ b
    else => panic("the plain version doesn't know {name}")
  }
}

fn holds(comparison: Str, a: Int, b: Int) -> Bool {
  (if a < b { "lt le ne" } else if a == b { "le eq ge" } else { "ne ge gt" }).contains(comparison)
}

fn target_of(line: Line, machine: Machine) -> Int? {
  if not is_branch(line.name) { return none }
  x = line.arguments.map(argument => operand(argument, 0, machine.scalars, machine))
  if holds(line.name[1..], x[0], x[1]) { x[2] } else { none }
}
