// Timings worked by hand. There are 16 banks, and each stays busy for 8 cycles.

import chainvec { Design, Machine }
import ./helpers { spans, trace_of, trace_on }

fn end_of_load(stride: Int, banks: chainvec.Setting) -> Int {
  spans("vload v0, 2048, {stride}", Design { banks })[0].1
}

test end_of_load {
  1, 16  => 63
  -1, 16 => 63
  2, 16  => 63  // It's back at a bank just as that comes free.
  4, 16  => 126
  -8, 16 => 252
  16, 16 => 504
  0, 16  => 504
  16, 17 => 63
  4, 20  => 101  // Five elements take eight cycles.
  1, 1   => 504
}

test "a row that's too short to come back to a bank isn't charged" {
  expect spans("length s0, 4\nvload v0, 0, 4")[1] == (1, 4)
  expect spans("length s0, 5\nvload v0, 0, 4")[1] == (1, 9)
}

test "a scalar access waits for its own bank, and no other" {
  expect spans("load s0, 0\nload s1, 1\nstore 5, 16") == [(0, 0), (1, 1), (8, 8)]
}

test "a load waits for an earlier store's bank and not its latency, and gets the new word" {
  var machine = Machine { memory: List.filled(1024, 1) }
  trace = trace_on("store 7, 0\nload s0, 0", edit machine)
  expect trace.timings[1].start == 8 and machine.scalars[0] == 7 and trace.report.cycles == 20
}

test "a load that overwrites its address is charged to the bank that it read" {
  expect spans("load s0, s0\nload s1, 1\nload s2, 0") == [(0, 0), (1, 1), (8, 8)]
}

test "a row waits for the banks that the row before left busy" {
  expect spans("vload v0, 0, 1\nvload v1, 64, 1")[1] == (64, 127)
  expect spans("vload v0, 0, 1\nvload v1, 63, 1")[1] == (71, 134)

  // Its first bank is free, but its second is the one that was used last.
  expect spans("vload v0, 0, 1\nvload v1, 0, 15")[1] == (70, 133)
}

test "a slow load slows the chain behind it, but is only charged once" {
  source = "vload v0, 0, 16\nvmul v1, v0, 3"
  expect spans(source) == [(0, 504), (12, 516)]
  expect trace_of(source).report.bank_delay == 441
}

test "a register isn't overwritten before a slow store has read it" {
  expect spans("vstore v0, 0, 16\nvindex v0") == [(0, 504), (1, 504)]
}

test "masked-off elements keep their turns, wherever they point" {
  expect spans("vload v0, -1600, -16 if m0") == [(0, 504)]
}

test "a row of no elements takes no bank" {
  expect spans("length s0, 0\nvload v0, 0, 1\nload s0, 0") == [(0, 0), (1, 1), (2, 2)]
}

test "fewer banks can be slightly faster, since a slower load can start sooner" {
  source = "vload v0, 0, 1\nvload v1, 8, 2\nvdiv v2, v3, 1\nvdiv v2, v2, 1"
  expect trace_of(source, Design { banks: 16 }).report.cycles == 215
  expect trace_of(source, Design { banks: 8 }).report.cycles == 212
}
