// Slides worked by hand, on the default design unless a test says otherwise.

import chainvec { BadProgram, Design, Machine, Program, Report, Timing }
import ./helpers { entries, refusal_of, spans, spans_in, trace_of, trace_on }

// The length is 4, and m0 has elements 0, 2 and 4 on.
fn sample() -> Machine {
  var machine = Machine { length: 4 }
  machine.vectors[0][..5].fill(7)
  machine.vectors[1][..5].copy_from([1, 4, 9, 16, 25])
  machine.masks[0] = 0b10101
  machine
}

// Returns the start of one register. Nothing else may change, and each slide takes the same time.
fn row_after(source: Str, register: Int) -> List<Int> {
  var machine = sample(), expected = sample()
  trace = trace_on(source, edit machine)
  expect spans_in(trace) == [(0, 3)] and trace.timings[0].unit == :logic
  expect trace.report == Report { cycles: 5, instructions: 1 }
  expected.vectors[register][..5].copy_from(machine.vectors[register][..5])
  expect machine == expected
  copy machine.vectors[register][..5]
}

test row_after {
  "vslide v0, v1, 1", 0                    => [4, 9, 16, 0, 7]
  "vslide v0, v1, -1", 0                   => [0, 1, 4, 9, 7]
  "vslide v0, v1, 0", 0                    => [1, 4, 9, 16, 7]
  "vslide v0, v1, 3", 0                    => [16, 0, 0, 0, 7]
  "vslide v0, v1, -3", 0                   => [0, 0, 0, 1, 7]
  "vslide v0, v1, 4", 0                    => [0, 0, 0, 0, 7]
  "vslide v0, v1, -4", 0                   => [0, 0, 0, 0, 7]
  "vslide v0, v1, 9223372036854775807", 0  => [0, 0, 0, 0, 7]
  "vslide v0, v1, -9223372036854775808", 0 => [0, 0, 0, 0, 7]
  "vslide v0, v1, 1 if m0", 0              => [4, 7, 16, 7, 7]
  "vslide v1, v1, 2", 1                    => [9, 16, 0, 0, 25]
  "vslide v1, v1, -2", 1                   => [0, 0, 1, 4, 25]
}

test "at length 0, a slide changes nothing" {
  before = Machine { ..sample(), length: 0 }
  var machine = copy before
  expect trace_on("vslide v0, v1, 1", edit machine).report.cycles == 2 and machine == before
}

test "a backward difference loads its row once" {
  var machine = Machine { memory: List.filled_by(1024, address => address * address) }
  trace = trace_on("vload v1, 0, 1\nvslide v2, v1, -1\nvsub v0, v1, v2", edit machine)
  expect machine.vectors[0][..] == [0] + List.filled_by(63, i => 2 * i + 1)
  expect spans_in(trace) == [(0, 63), (12, 75), (14, 77)]
  expect trace.report == Report { cycles: 83, instructions: 3, chained: 2 }
  expect chainvec.chart(trace).lines()[2].words().list()[..6]
    == ["vslide", "v2,", "v1,", "-1", "12", "75"]
}

test "a forward difference chains from its slide" {
  source = "vslide v2, v1, 1\nvsub v0, v2, v1"
  var machine = Machine {}
  for i in 0..64 { machine.vectors[1][i] = i * i }
  trace = trace_on(source, edit machine)
  expect machine.vectors[0][..] == List.filled_by(63, i => 2 * i + 1) + [-3969]
  expect spans_in(trace) == [(0, 63), (2, 65)]
  expect trace.report == Report { cycles: 71, instructions: 2, chained: 1 }

  unchained = trace_on(source, edit machine, Design { chaining: false })
  expect spans_in(unchained) == [(0, 63), (65, 128)]
  expect unchained.report == Report { cycles: 134, instructions: 2, chained: 0 }
}

test "a slide's bytes and its listing" {
  bytes = chainvec.assemble("vslide v0, v1, -1 if m2")
  expect bytes == [0xa7, 0x10, 0x11, 0x20, 0xff, 0xff, 0xff, 0xff, 0xff, 0xff, 0xff, 0xff, 0x1a]
  expect Program.decode(bytes).listing() == ["vslide v0, v1, -1 if m2"]
  expect Program.decode([0x27, 0x10, 0x11, each(u8(0x00), 0x12, 0x18)]) fails BadProgram {
    offset: 0,
    flaw: :wrong_operands,
  }
}

test refusal_of {
  "vslide v0, v1, s0"       => "line 1: the operands or the mask don't suit vslide"
  "vslide v0, 5, 1"         => "line 1: the operands or the mask don't suit vslide"
  "vslide v0, s0, 1"        => "line 1: the operands or the mask don't suit vslide"
  "vslide m0, v1, 1"        => "line 1: the operands or the mask don't suit vslide"
  "top: vslide v0, v1, top" => "line 1: the label 'top' can only be a jump's target"
}

// The load's element i is ready at 12 + i with stride 1, and at 12 + 8i with stride 16.
fn slide_after_load(stride: Int, places: Int) -> (Int, Int) {
  spans("vload v1, 0, {stride}\nvslide v2, v1, {places}")[1]
}

test slide_after_load {
  1, 0                    => (12, 75)
  1, 1                    => (13, 76)
  1, 63                   => (75, 138)
  1, 64                   => (12, 75)
  1, 9223372036854775807  => (12, 75)
  1, -63                  => (12, 75)
  1, -9223372036854775808 => (12, 75)
  16, 1                   => (454, 517)
  16, 32                  => (485, 548)
  16, 62                  => (515, 578)
  16, 64                  => (12, 516)
  16, 63                  => (516, 579)
  16, -1                  => (12, 516)
}

fn cycles_behind_slow_load(places: Int) -> Int {
  source = "vload v1, 0, 16\nvslide v2, v1, {places}"
  unchained = trace_of(source, Design { chaining: false })
  expect spans_in(unchained) == [(0, 504), (516, 579)] and unchained.report.cycles == 581

  trace = trace_of(source)
  expect trace.timings[1].is_chained
  trace.report.cycles
}

test cycles_behind_slow_load {
  62 => 580
  32 => 550
  1  => 519
}

test "a slide behind a load gains from another bank" {
  source = "vload v1, 0, 1\nvslide v2, v1, 2\nvsub v0, v2, v1"
  (five, six) = (trace_of(source, Design { banks: 5 }), trace_of(source, Design { banks: 6 }))
  expect spans_in(five) == [(0, 101), (52, 115), (54, 117)] and five.report.cycles == 123
  expect spans_in(six) == [(0, 84), (35, 98), (37, 100)] and six.report.cycles == 106
}

test "a slide that waits for its source still chains, and blames no bank" {
  trace = trace_of("vload v1, 0, 1\nvslide v2, v1, 1\nvsub v0, v2, v1")
  expect spans_in(trace) == [(0, 63), (13, 76), (15, 78)]
  expect trace.report == Report { cycles: 84, instructions: 3, chained: 2 }
}

test "a slide only waits for a source that's behind" {
  // It's the mask or the destination that's in flight.
  expect spans("vlt m0, v0, 0\nvslide v2, v1, 9 if m0")[1] == (6, 69)
  expect spans("vload v2, 0, 1\nvslide v2, v1, 9")[1] == (12, 75)
  expect spans("vload v2, 0, 16\nvslide v2, v1, 32")[1] == (12, 516)

  // The source is far enough ahead by the time that the unit is free.
  expect spans("vload v1, 0, 1\nvindex v3\nvslide v2, v1, {each(1, 53)}")[2] == (65, 128)
  expect spans("vload v1, 0, 1\nvindex v3\nvslide v2, v1, 54")[2] == (66, 129)
  expect spans("vload v1, 0, 1\nvslide v2, v1, 9", Design { chaining: false })[1] == (75, 138)
}

// The slide's element i enters at cycle i, and reads v1[i + places].
fn span_after_slide(places: Int, next: Str) -> (Int, Int) {
  spans("vslide v2, v1, {places}\n{next}")[1]
}

test span_after_slide {
  -8, "vadd v1, v1, v2"                  => (8, 71)
  -8, "vload v1, 0, 1"                   => (8, 71)
  -8, "vgather v1, 0, v3 if m0"          => (8, 71)
  -63, "vadd v1, v3, 1"                  => (63, 126)
  -1, "vadd v1, v3, 1"                   => (1, 64)
  -64, "vadd v1, v3, 1"                  => (1, 64)
  -9223372036854775808, "vadd v1, v3, 1" => (1, 64)
  8, "vadd v1, v3, 1"                    => (1, 64)
  -8, "vadd v3, v1, 1"                   => (1, 64)
  -8, "vadd v2, v1, 1"                   => (2, 65)
  -8, "vstore v1, 0, 1"                  => (1, 64)
}

test "a slide onto its own register doesn't hold up the next write to it" {
  places = each(32, 8)
  var machine = Machine {}
  for i in 0..64 { machine.vectors[1][i] = i }
  trace = trace_on("vslide v1, v1, {-places}\nvadd v1, v1, 1", edit machine)
  expect spans_in(trace) == [(0, 63), (2, 65)] and trace.report.cycles == 71
  expect machine.vectors[1][..]
    == List.filled(places + 1, 1) + List.filled_by(63 - places, i => i + 2)
}

test "a slow slide puts off the write to its source, and doesn't slow it" {
  source = "vload v1, 0, 16\nvslide v2, v1, -32\nvadd v1, v1, 1"
  trace = trace_of(source)
  expect spans_in(trace) == [(0, 504), (12, 516), (485, 548)] and trace.report.cycles == 554
  expect trace_of(source, Design { chaining: false }).report.cycles == 617
}

test "a gather that overwrites a slow slide's source waits an element at a time" {
  var machine = Machine { memory: List.filled(2048, 1) }
  for i in 0..64 { machine.vectors[3][i] = i }
  trace = trace_on("vload v2, 0, 16\nvslide v2, v1, -62\nvgather v1, 0, v3", edit machine)
  cycles = entries(trace.timings[2])
  expect cycles[..3] == [512, 516, 517] and cycles[63] == 578
}

// At length 4, the slide's elements enter at 32, 40, 48 and 56, so it reads v1[0] at 48, and v1[1]
// at 56.
fn after_slow_slide(next: Str) -> Timing {
  var machine = Machine { memory: List.filled(64, 1), length: 4 }
  machine.vectors[3][..4].copy_from([1, 2, 3, 4])
  trace = trace_on("vload v0, 0, 0\nvdiv v1, v0, 1\nvslide v2, v1, -2\n{next}", edit machine)
  expect spans_in(trace)[2] == (32, 56)
  trace.timings[trace.timings.size - 1]
}

test "a slow slide's source is overwritten at full pace, or by a gather an element at a time" {
  load = after_slow_slide("vload v1, 1, 1")
  expect entries(load) == [55, 56, 57, 58] and load.bank_delay == 0
  gather = after_slow_slide("vgather v1, 0, v3")
  expect entries(gather) == [48, 56, 57, 58] and gather.bank_delay == 0
}

test "a load behind a slide only blames a bank for what that adds" {
  // The store enters at 45, and keeps bank 1 busy until 53.
  load = after_slow_slide("add s0, s0, 1\n".repeat(12) + "store 1, 1\nvload v1, 1, 1")
  expect entries(load) == [55, 56, 57, 58] and load.bank_delay == 0

  // This one enters at 49, and keeps it busy until 57.
  later = after_slow_slide("add s0, s0, 1\n".repeat(16) + "store 1, 1\nvload v1, 1, 1")
  expect entries(later) == [57, 58, 59, 60] and later.bank_delay == 2
}
