// Timings worked by hand. The latencies are 2 for logic, 6 to add, 7 to multiply and 12 for memory.

import chainvec { Design }
import ./helpers { spans, trace_of }

const chain = "vload v0, 0, 1\nvmul v0, v0, 3\nvadd v1, v0, v2"

test "each unit starts on the first result of the one before" {
  expect spans(chain) == [(0, 63), (12, 75), (19, 82)]
  report = trace_of(chain).report
  expect report.cycles == 88 and report.chained == 2 and report.instructions == 3
}

test "without chaining, each waits for the last result" {
  design = Design { chaining: false }
  expect spans(chain, design) == [(0, 63), (75, 138), (145, 208)]
  expect trace_of(chain, design).report.chained == 0
}

test "a mask chains as a vector does" {
  expect spans("vlt m0, v0, 0\nvmove v1, 0 if m0") == [(0, 63), (6, 69)]
}

test "different units overlap, and one unit takes its instructions in turn" {
  expect spans("vadd v0, v1, v2\nvmul v3, v1, v2\nvsub v4, v1, v2") == [(0, 63), (1, 64), (64, 127)]
}

test "a sum is only ready after its last element" {
  expect spans("vsum s0, v0\nadd s1, s1, 1\nadd s2, s0, 1") == [(0, 63), (1, 1), (69, 69)]
}

test "a scalar is read at the start, so it can be changed straight away" {
  expect spans("vmul v0, v0, s0\nadd s0, s0, 1") == [(0, 63), (1, 1)]
}

test "a quick unit's result doesn't overtake a slow one's to the same register" {
  expect spans("vdiv v0, v1, 2\nvmove v0, 1") == [(0, 63), (20, 83)]
}

test "only a length that changes waits for the work in flight" {
  expect spans("vindex v0\nlength s0, 99") == [(0, 63), (1, 1)]
  expect spans("vindex v0\nlength s0, 4\nvindex v1") == [(0, 63), (65, 65), (66, 69)]
}

test "a row of no elements takes as long as a row of one" {
  expect spans("length s0, 0\nvindex v0\nvadd v1, v0, v0") == [(0, 0), (1, 1), (3, 3)]
  expect trace_of("").report.cycles == 0
}
