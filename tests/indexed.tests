// Gathers and scatters worked by hand, on the default design unless a test says otherwise.

import chainvec { BadProgram, Design, Length, Machine, Program, Report }
import ./helpers { entries, numbered_machine, program_of, refusal_of, spans_in, trace_on }

// Address a holds 1000 + a, and v1 begins with the indexes.
fn sample(length: Length, indexes: [Int] = []) -> Machine {
  var machine = numbered_machine(length)
  machine.vectors[1][..indexes.size].copy_from(indexes)
  machine
}

test "one collision is only charged once, and the sum still chains" {
  source = "vgather v0, 100, v1\nvsum s0, v0"
  var machine = sample(4, [0, 16, 1, 2])
  trace = trace_on(source, edit machine)
  expect machine.vectors[0][..4] == [1100, 1116, 1101, 1102] and machine.scalars[0] == 4419
  expect entries(trace.timings[0]) == [0, 8, 9, 10] and spans_in(trace)[1] == (19, 22)
  expect trace.report == Report { cycles: 28, instructions: 2, chained: 1, bank_delay: 7 }

  unchained = trace_on(source, edit machine, Design { chaining: false })
  expect unchained.timings[1].start == 22
  expect unchained.report == Report { cycles: 31, instructions: 2, chained: 0, bank_delay: 7 }
}

test "a gather chains from its indexes, and may overwrite them" {
  var machine = sample(64)
  slow = trace_on("vindex v1\nvmul v1, v1, 16\nvgather v1, 0, v1\nvsum s0, v1", edit machine)
  expect entries(slow.timings[2]) == List.filled_by(64, i => 9 + 8 * i)
  expect spans_in(slow)[2] == (9, 513)
    and slow.timings[3].start == 462
    and machine.scalars[0] == 96256
  expect slow.report == Report { cycles: 531, instructions: 4, chained: 3, bank_delay: 441 }

  machine = sample(64)
  fast = trace_on("vindex v1\nvmul v1, v1, 1\nvgather v1, 0, v1\nvsum s0, v1", edit machine)
  expect spans_in(fast)[2] == (9, 72) and machine.scalars[0] == 66016 and fast.report.cycles == 90
}

fn masked_gather(mask: u64) -> (List<Int>, List<Int>, Int) {
  var machine = sample(4, [3, -1, 19, 4, -1])
  machine.vectors[0][..5].fill(7)
  machine.masks[0] = mask
  trace = trace_on("vgather v0, 0, v1 if m0", edit machine)
  (copy machine.vectors[0][..5], entries(trace.timings[0]), trace.report.cycles)
}

test masked_gather {
  0b11001 => ([1003, 7, 7, 1004, 7], [0, 1, 2, 3], 15)
  0b11101 => ([1003, 7, 1019, 1004, 7], [0, 1, 8, 9], 21)
}

test "a scatter keeps the last word, and holds up its register and its banks" {
  var machine = sample(4, [5, -2, 5, 0])
  machine.vectors[0][..4].copy_from([1, 2, 3, 4])
  var expected = copy machine.memory
  (expected[8], expected[10], expected[15]) = (2, 4, 3)
  trace = trace_on("vscatter v0, 10, v1\nvmove v0, 0\nload s0, 15", edit machine)
  expect machine.memory == expected and machine.scalars[0] == 3
  expect entries(trace.timings[0]) == [0, 1, 8, 9] and spans_in(trace)[1..] == [(6, 9), (16, 16)]
  expect trace.report.cycles == 28 and trace.report.bank_delay == 12
}

test "strided and indexed rows wait for each other's banks, and are charted alike" {
  var machine = sample(4, [3, 2, 1, 0])
  trace = trace_on("vload v2, 0, 1\nvgather v0, 0, v1\nvload v3, 0, 1", edit machine)
  expect trace.report.cycles == 37 and trace.report.bank_delay == 14
  expect chainvec.chart(trace).lines() == [
    "                   start    end  banks  a column is 1 cycle",
    "vload v2, 0, 1         0      3         ####-----------",
    "vgather v0, 0, v1     11     14     +7             ####-----------",
    "vload v3, 0, 1        22     25     +7                        ####-----------",
  ]
}

fn fault_of(source: Str, indexes: List<Int>) -> Text {
  var machine = sample(indexes.size, indexes)
  _ = trace_on(source, edit machine) catch e {
    expect machine == sample(indexes.size, indexes)
    return "{e}"
  }

  "none"
}

test fault_of {
  "vscatter v0, 0, v1", [0, 1, 1024, -1]                         => "instruction 0, element 2: address 1024 is outside memory"
  "vgather v1, 0, v1", [0, 1023, -1]                             => "instruction 0, element 2: address -1 is outside memory"
  "vgather v0, -9223372036854775808, v1", [Int.min_value()]      => "instruction 0, element 0: address -18446744073709551616 is outside memory"
  "vscatter v0, 9223372036854775807, v1", [1]                    => "instruction 0, element 0: address 9223372036854775808 is outside memory"
  "vgather v0, 9223372036854775807, v1", [-Int.max_value()]      => "none"
  "vscatter v0, 0, v1 if m0", [Int.min_value(), Int.max_value()] => "none"
}

test "a row of no elements takes as long as a row of one, and no bank" {
  var machine = sample(0)
  name = each("vgather", "vscatter")
  expect trace_on("{name} v0, -1, v1", edit machine).report.cycles == 12 and machine == sample(0)
  expect spans_in(trace_on("load s0, 0\n{name} v0, 0, v1\nload s1, 1", edit machine))
    == [(0, 0), (1, 1), (2, 2)]
}

test refusal_of {
  "vgather v0, 0, 1"          => "line 1: the operands or the mask don't suit vgather"
  "vgather v0, v1, v2"        => "line 1: the operands or the mask don't suit vgather"
  "vscatter 1, 0, v2"         => "line 1: the operands or the mask don't suit vscatter"
  "top: vscatter v0, top, v1" => "line 1: the label 'top' can only be a jump's target"
}

test "a gather's and a scatter's bytes and listing" {
  source = "vgather v0, s1, v2\nvscatter v3, s0, v1 if m2"
  expect chainvec.assemble(source) == [0x25, 0x10, 0x01, 0x12, 0xa6, 0x13, 0x00, 0x11, 0x1a]
  expect program_of(source).listing().join("\n") == source
  expect Program.decode([each(0x25, 0x26), 0x10, 0x01, each(0x02, 0x18)]) fails BadProgram {
    offset: 0,
    flaw: :wrong_operands,
  }
}

test "a bit-reversed order keeps coming back to a bank" {
  reversed = List.filled_by(64, i => List.filled_by(6, bit => ((i >> bit) & 1) << (5 - bit)).sum())
  var machine = sample(64, reversed)
  trace = trace_on("vgather v0, 0, v1\nvsum s0, v0", edit machine)
  expect entries(trace.timings[0])[..6] == [0, 8, 16, 24, 25, 33]
  expect trace.timings[0].end == 399 and trace.timings[0].bank_delay == 336
  expect machine.scalars[0] == 66016 and trace.report.cycles == 417
}

test "each element of a gather waits for whichever reader of its destination is later" {
  var machine = sample(4, [1, 2, 3, 4])
  source = """
    vload v2, 0, 0
    vdiv v3, v2, 1
    vload v7, 1, 8
    vmul v4, v7, 1
    vadd v5, v3, v0
    vand v6, v4, v0
    vgather v0, 0, v1
    """

  trace = trace_on(source, edit machine, Design { divide_latency: 30, multiply_latency: 13 })
  expect spans_in(trace)[4..6] == [(42, 66), (50, 62)]
  expect entries(trace.timings[6]) == [51, 54, 58, 66]
}

test "a gather's scalar is read at the true start, so it can be changed straight away" {
  var machine = sample(4)
  expect spans_in(trace_on("vgather v0, s0, v1\nmove s0, 9", edit machine)) == [(0, 24), (1, 1)]
}

test "a gather's timing prints its offsets" {
  var machine = sample(2)
  expect "{trace_on("vgather v0, 0, v1", edit machine).timings[0]}".ends_with(
    "bank_delay: 7, offsets: [0, 8] }"
  )
}

test "a long loop is timed by the indexes and the mask of each lap" {
  source = """
    top: vscatter v0, 0, v1 if m0
      vgather v2, 32, v1 if m0
      vsum s1, v2
      add s0, s0, 1
      bne s0, 5000, same
      {each("vmove v1, 0", "mset m0, 15")}
    same: blt s0, 6000, top
    """

  // Either change puts two elements in one bank, where none collided before.
  var machine = sample(4, [0, 1, 0, 0])
  machine.masks[0] = 0b0011
  trace = chainvec.run_traced(program_of(source), edit machine, instruction_limit: 50_000)
  gathers = trace.timings.filter(timing => timing.instruction == 1)
  expect gathers.size == 6000
  for lap, timing in gathers { expect (timing.end - timing.start > 3) == (lap >= 5000) }
}

test "the longest waits are counted without stepping through them" {
  most = 65_536
  design = Design { banks: each(1, most), bank_busy_cycles: most, memory_latency: most }
  source = "top: vscatter v0, 0, v1\nadd s0, s0, 1\nblt s0, 1000, top"
  var machine = sample(64)
  report = chainvec.run(program_of(source), edit machine, design, 3000)
  expect report.cycles == 1000 * 64 * most
}
