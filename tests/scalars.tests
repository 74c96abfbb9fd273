import chainvec { Fault, Machine }
import ./helpers { program_of, run_source }

fn result_of(name: Str, a: Int, b: Int) -> Int {
  var machine = Machine {}
  run_source("{name} s0, {a}, {b}", edit machine)
  machine.scalars[0]
}

test result_of {
  "add", Int.max_value(), 1  => Int.min_value()
  "sub", 2, 5                => -3
  "mul", 1 << 62, 6          => Int.min_value()
  "div", -7, 2               => -3
  "div", Int.min_value(), -1 => Int.min_value()
  "rem", -7, 2               => -1
  "rem", Int.min_value(), -1 => 0
  "min", -1, 1               => -1
  "max", -1, 1               => 1
  "band", 6, 3               => 2
  "bor", 6, 3                => 7
  "bxor", 6, 3               => 5
}

test "a loop adds up memory, and stops at halt" {
  var machine = Machine { memory: [10, 20, 30, 0] }
  source = """
    again: load s2, s0
      add s1, s1, s2
      add s0, s0, 1
      blt s0, 3, again
      store s1, 3
      halt
      store 0, 3
    """

  expect chainvec.run(program_of(source), edit machine).instructions == 14
  expect machine.memory == [10, 20, 30, 60]
}

test "text with only carriage returns runs as it does with line feeds" {
  source = "# Two moves\rmove s0, 7 # seven\rmove s1, 8"
  expect chainvec.assemble(source) == chainvec.assemble(source.replace("\r", "\n"))

  var machine = Machine { memory: List.filled(1024, 1) }
  expect chainvec.run(program_of(source), edit machine).cycles == 2
  expect machine.scalars[0] == 7 and machine.scalars[1] == 8
}

test "length grants at most 64" {
  (wanted, granted) = each((0, 0), (5, 5), (64, 64), (65, 64))
  var machine = Machine { length: 9 }
  run_source("length s3, {wanted}", edit machine)
  expect machine.length == granted and machine.scalars[3] == granted
}

fn fault_of(line: Str) -> Text {
  var machine = Machine { memory: [7] }
  run_source("move s0, 5\n{line}\nmove s0, 6", edit machine) catch e {
    var expected = Machine { memory: [7] }
    expected.scalars[0] = 5
    expect machine == expected
    return "{e}"
  }

  "none"
}

test fault_of {
  "div s0, 1, 0"  => "instruction 1: division by zero"
  "rem s0, 1, s1" => "instruction 1: division by zero"
  "load s0, 1"    => "instruction 1: address 1 is outside memory"
  "store s0, -1"  => "instruction 1: address -1 is outside memory"
  "length s0, -1" => "instruction 1: the length -1 is negative"
}

test "a limit stops a program that never halts, but not one that just fits" {
  var machine = Machine {}
  endless = program_of("top: add s0, s0, 1\njump top")
  expect chainvec.run(endless, edit machine, instruction_limit: 9) fails Fault {
    instruction: 1,
    cause: :limit_reached,
    element: none,
  }

  expect machine.scalars[0] == 5
  expect "{Fault { instruction: 1, cause: :limit_reached }}"
    == "instruction 1: the run reached its instruction_limit"
  expect chainvec.run(program_of("move s0, 1"), edit machine, instruction_limit: 1) succeeds
}

test "a long program with no jump runs to its end, or exactly to its limit" {
  program = program_of("add s0, s0, 1\n".repeat(600))
  var machine = Machine {}
  expect chainvec.run(program, edit machine, instruction_limit: 600).cycles == 600

  limit = each(Int.min_value(), 0, 254, 255, 256, 599)
  expect chainvec.run(program, edit machine, instruction_limit: limit) fails Fault {
    instruction: max(limit, 0),
    cause: :limit_reached,
    element: none,
  }

  expect machine.scalars[0] == 600 + max(limit, 0)
}
