// Runs worked by hand, whose answers, timings and text each go through several parts at once.

import chainvec { Report }
import ./helpers { numbered_machine, program_of, spans_in, trace_on }

test "a second run finds the first one's length, and counts from cycle 0 again" {
  var machine = numbered_machine()
  expect trace_on("length s0, 4\nvindex v1", edit machine).report.cycles == 6

  second = trace_on("vsum s1, v1", edit machine)
  expect spans_in(second) == [(0, 3)] and second.report.cycles == 9
  expect machine.length == 4 and machine.scalars[1] == 6
}

test "a sum and a count of no elements are 0" {
  var machine = numbered_machine()
  machine.scalars[1..3].fill(9)
  machine.vectors[0] = [5; 64]
  machine.masks[0] = u64.max_value()
  trace = trace_on("length s0, 0\nvsum s1, v0\nmcount s2, m0", edit machine)
  expect machine.scalars[1..3] == [0, 0]
  expect spans_in(trace) == [(0, 0), (1, 1), (2, 2)] and trace.report.cycles == 7
}

// The simulator swaps these operands, so that it can fuse the three instructions.
const scaled_sum = "vload v0, 0, 1\nvmul v2, 3, v0\nvadd v1, v2, v1"

test "a load, its scaling and its sum are listed and charted as they were written" {
  var machine = numbered_machine()
  trace = trace_on(scaled_sum, edit machine)
  expected = List.filled_by(64, i => 3000 + 3 * i)
  expect machine.vectors[1][..] == expected and machine.vectors[2][..] == expected
  expect trace.report.cycles == 88
  expect trace.program.listing().join("\n") == scaled_sum

  chart = chainvec.chart(trace)
  expect chart.lines()[1..].map(line => line.cut_text("  ").0).join("\n") == scaled_sum
}

test "a jump past a load still runs its scaling and its sum" {
  var machine = numbered_machine()
  machine.vectors[0] = [5; 64]
  trace = trace_on("jump 2\n{scaled_sum}", edit machine)
  expect machine.vectors[..3] == [[5; 64], [15; 64], [15; 64]]
  expect spans_in(trace)[1..] == [(1, 64), (8, 71)] and trace.report.cycles == 77
}

test "a fault after a long strided loop leaves every word that the loop stored" {
  program = program_of("""
    top: vload v0, 0, 16
      vadd v0, v0, 1
      vstore v0, 0, 16
      add s0, s0, 1
      blt s0, 1000, top
      div s1, 1, 0
    """)

  var machine = numbered_machine(), expected = numbered_machine(), message = ""
  for address in 0..1024 by 16 { expected.memory[address] += 1000 }
  _ = chainvec.run(program, edit machine, instruction_limit: 9999) catch e { message = "{e}" }
  expect message == "instruction 5: division by zero"
  expect machine.scalars[0] == 1000 and machine.memory == expected.memory
}

test "a limit stops a run just before a gather, or lets it run" {
  program = program_of("vindex v1\nvgather v0, 0, v1")
  var machine = numbered_machine(), message = ""
  _ = chainvec.run(program, edit machine, instruction_limit: 1) catch e { message = "{e}" }
  expect message == "instruction 1: the run reached its instruction_limit"
  expect machine.vectors[1][..] == List.filled_by(64, i => i) and machine.vectors[0] == [0; 64]

  machine = numbered_machine()
  expect chainvec.run(program, edit machine, instruction_limit: 2).cycles == 77
  expect machine.vectors[0][..] == List.filled_by(64, i => 1000 + i)
}

test "a slide chains from a gather that keeps to one bank" {
  var machine = numbered_machine(length: 4)
  trace = trace_on("vgather v1, 0, v3\nvslide v2, v1, 1", edit machine)
  expect spans_in(trace) == [(0, 24), (34, 37)]
  expect trace.report == Report { cycles: 39, instructions: 2, chained: 1, bank_delay: 21 }
  expect machine.vectors[2][..4] == [1000, 1000, 1000, 0]
}

test "a label may have an instruction's name" {
  var machine = numbered_machine()
  trace = trace_on("halt: jump add\nmove s0, 1\nadd: add s1, s1, 1\nblt s1, 2, halt", edit machine)
  expect trace.program.listing() == ["jump 2", "move s0, 1", "add s1, s1, 1", "blt s1, 2, 0"]
  expect trace.report == Report { cycles: 6, instructions: 6 } and machine.scalars[..2] == [0, 2]
}

test "a chart of one column draws its positions in the order given, even twice" {
  var machine = numbered_machine()
  trace = trace_on("vload v0, 0, 16\nvmul v0, v0, 2\nvsum s0, v0", edit machine)
  expect chainvec.chart(trace, columns: 1, only: [2, 0, 2]) == """
                     start    end  banks  a column is 529 cycles
    vsum s0, v0         19    523         #
    vload v0, 0, 16      0    504   +441  #
    vsum s0, v0         19    523         #

    """
}
