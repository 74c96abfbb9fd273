// A lesson in array layout: the same matrix times the same vector, stored in different ways. Then
// the same words, gathered in different orders.

import random
import ../chainvec { Design, Machine, Program, Row }

const size = 64
const x_address = 5000
const y_address = 5100

// Works out y = Ax as a sum of A's columns. s1 is the distance from one row of A to the next, and
// s2 from one column to the next.
const source = """
  next: load s4, s3      # x[j]
    vload v0, s0, s1     # Column j.
    vmul v0, v0, s4
    vadd v1, v1, v0
    add s0, s0, s2
    add s3, s3, 1
    blt s3, {x_address + size}, next
    vstore v1, {y_address}, 1
  """

data Layout { name: Text, row_step: Int, column_step: Int }

fn loaded(layout: Layout) -> Machine {
  var machine = Machine { memory: List.filled(y_address + size, 0) }
  for j in 0..size {
    machine.memory[x_address + j] = j % 3
    for i in 0..size {
      machine.memory[i * layout.row_step + j * layout.column_step] = i + j
    }
  }

  machine.scalars[1] = layout.row_step
  machine.scalars[2] = layout.column_step
  machine.scalars[3] = x_address
  machine
}

fn show(program: Program, layout: Layout, design: Design, has_chart: Bool = false) {
  var machine = loaded(layout)
  trace = chainvec.run_traced(program, edit machine, design)
  total = machine.memory[y_address..].sum()
  chaining = if design.chaining { "" } else { ", no chaining" }
  Console.print(
    "{layout.name}, {design.banks} banks{chaining}: {trace.report.cycles} cycles, and y adds up to {total}"
  )
  if has_chart {
    Console.print("\n{chainvec.chart(trace, columns: 40, only: trace.positions_between(0, 11))}")
  }
}

// Adds up the first 64 words, in the order of the indexes in v1.
fn show_gather(order: Str, indexes: Row) {
  var machine = Machine { memory: List.filled_by(size, address => 1000 + address) }
  machine.vectors[1] = indexes
  program = Program.decode(chainvec.assemble("vgather v0, 0, v1\nvsum s0, v0"))
  trace = chainvec.run_traced(program, edit machine)
  Console.print(
    "Gathered {order}: {trace.report.cycles} cycles, and the words add up to {machine.scalars[0]}"
  )
  entries = List.filled_by(6, element => trace.timings[0].cycle_of(element))
  Console.print("  words {indexes[..6]} enter at cycles {entries}")
}

// The FFT's order: 0, 32, 16, 48, 8 and so on, which takes four words in a row from each bank.
fn bit_reversed(index: Int) -> Int {
  List.filled_by(6, bit => ((index >> bit) & 1) << (5 - bit)).sum()
}

fn show_gathers() {
  var in_order = [0; size], reversed = [0; size], rng = random.new(1)
  for i in 0..size { (in_order[i], reversed[i]) = (i, bit_reversed(i)) }
  var shuffled = copy in_order
  rng.shuffle(edit shuffled)

  Console.print("")
  show_gather("in order", in_order)
  show_gather("shuffled", shuffled)
  show_gather("bit-reversed", reversed)
}

fn main() {
  program = Program.decode(chainvec.assemble(source))
  by_columns = Layout { name: "By columns", row_step: 1, column_step: size }
  by_rows = Layout { name: "By rows", row_step: size, column_step: 1 }
  padded = Layout { name: "By rows with a spare word", row_step: size + 1, column_step: 1 }

  show(program, by_columns, Design {}, has_chart: true)
  show(program, by_rows, Design {}, has_chart: true)
  show(program, padded, Design {})
  show(program, by_rows, Design { banks: 17 })
  show(program, by_columns, Design { chaining: false })
  show_gathers()
}
