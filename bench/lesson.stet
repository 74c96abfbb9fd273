// Times a teacher's comparison of array layouts, through the package's public calls. Answers go to
// standard output and times to standard error, so that two builds can be compared. Name some parts
// to run only those: product, update, elimination or trace.

import io
import ../chainvec { Design, Machine, Program }

// Mixes the bits of a number, and returns one from -limit to limit.
fn scattered(n: Int, limit: Int) -> Int {
  mixed = u64.wrap(n + 1) *% 0x9e37_79b9_7f4a_7c15
  Int(((mixed ^ (mixed >> 29)) *% 0xbf58_476d_1ce4_e5b9).mul_high(u64(2 * limit + 1))) - limit
}

fn checksum(words: [Int]) -> Int {
  var total = 0
  for address, word in words { total = total +% word *% (address | 1) }
  total
}

fn log_time(name: Str, elapsed: Duration) {
  io.print_error("{name.pad_end(44)}{(elapsed.float_seconds() * 1e3).to_fixed(1).pad_start(8)} ms")
}

fn time_run(name: Str, source: Str, edit machine: Machine, design: Design = Design {}) {
  start = Clock.monotonic()
  report = chainvec.run(Program.decode(chainvec.assemble(source)), edit machine, design)
  log_time(name, Clock.monotonic() - start)
  Console.print(
    "{name}: {report}, memory {checksum(machine.memory)}, scalars {checksum(machine.scalars)}"
  )
}

// C = AB, taking 64 elements of a row of C at a time. B comes last in memory, and the elements of
// one of its rows are `stride` apart.
fn product_source(size: Int, stride: Int) -> Text {
  cells = size * size
  """
    strip: vmove v1, 0
      rem s2, s0, {size}
      sub s1, s0, s2         # The start of A's row.
      add s5, s1, {size}
      mul s2, s2, {stride}
      add s2, s2, {2 * cells}  # The top of B's strip.
    term: load s3, s1
      vload v0, s2, {stride}
      vmul v0, v0, s3
      vadd v1, v1, v0
      add s1, s1, 1
      add s2, s2, {if stride == 1 { size } else { 1 }}
      blt s1, s5, term
      add s4, s0, {cells}
      vstore v1, s4, 1
      add s0, s0, 64
      blt s0, {cells}, strip
    """
}

fn matrices(size: Int) -> Machine {
  Machine { memory: List.filled_by(3 * size * size + size, address => scattered(address, 99)) }
}

fn time_products() {
  designs = [
    ("16 banks", Design {}),
    ("17 banks", Design { banks: 17 }),
    ("no chaining", Design { chaining: false }),
  ]

  for stride in [1, 512, 513] {
    for (name, design) in designs {
      var machine = matrices(512)
      source = product_source(512, stride)
      time_run("product, stride {stride}, {name}", source, edit machine, design)
    }
  }
}

fn time_updates() {
  count = 1_000_003
  for stride in [1, 3, 16] {
    source = """
      pass: move s1, 0
        move s2, {count}
      strip: length s3, s2
        vload v0, s1, {stride}
        vgt m0, v0, 0
        vmul v1, v0, 8 if m0
        vdiv v1, v1, 7 if m0
        vstore v1, s1, {stride} if m0
        vsum s4, v1 if m0
        add s5, s5, s4
        mul s6, s3, {stride}
        add s1, s1, s6
        sub s2, s2, s3
        bgt s2, 0, strip
        add s0, s0, 1
        blt s0, 100, pass
      """

    var machine = Machine {
      memory: List.filled_by(count * stride, address => scattered(address, 1_000_000)),
    }

    time_run("masked update, stride {stride}", source, edit machine)
  }
}

// Takes a multiple of each row from every row below it, starting at the diagonal.
fn time_eliminations() {
  size = 500
  for (name, down, across) in [("rows", size, 1), ("columns", 1, size)] {
    source = """
      pivot: mul s1, s0, {down + across}
        load s2, s1
        bor s2, s2, 1          # The pivot, which is made odd so that it isn't 0.
        move s3, s1
        add s4, s0, 1
      row: add s3, s3, {down}
        load s5, s3
        div s5, s5, s2
        move s6, s1
        move s7, s3
        sub s8, {size}, s0
      strip: length s9, s8
        vload v0, s6, {across}
        vload v1, s7, {across}
        vmul v0, v0, s5
        vsub v1, v1, v0
        vstore v1, s7, {across}
        mul s10, s9, {across}
        add s6, s6, s10
        add s7, s7, s10
        sub s8, s8, s9
        bgt s8, 0, strip
        add s4, s4, 1
        blt s4, {size}, row
        add s0, s0, 1
        blt s0, {size - 1}, pivot
      """

    var machine = Machine { memory: List.filled_by(size * size, address => scattered(address, 99)) }
    time_run("elimination by {name}", source, edit machine)
  }
}

fn time_trace() {
  var machine = matrices(256)
  start = Clock.monotonic()
  program = Program.decode(chainvec.assemble(product_source(256, 1)))
  trace = chainvec.run_traced(program, edit machine)
  chart = chainvec.chart(trace, only: trace.positions_between(0, 200))
  log_time("traced product", Clock.monotonic() - start)

  var total = 0
  for timing in trace.timings { total = total *% 31 +% timing.start +% timing.finish() }
  Console.print("traced product: {trace.report}, timings {total}\n{chart}")
}

fn main() {
  parts = Env.args().map(argument => "{argument}")
  if parts.is_empty() or parts.has("product") { time_products() }
  if parts.is_empty() or parts.has("update") { time_updates() }
  if parts.is_empty() or parts.has("elimination") { time_eliminations() }
  if parts.is_empty() or parts.has("trace") { time_trace() }
}
