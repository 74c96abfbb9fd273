// Times the simulator itself, on loops that each lean on one part of it.

import ../chainvec { Design, Machine, Program }

const passes = 2_000_000

fn time(name: Str, body: Str, design: Design = Design {}) {
  program = Program.decode(chainvec.assemble("top: {body}\nadd s0, s0, 1\nblt s0, {passes}, top"))
  var machine = Machine { memory: List.filled_by(4096, address => address + 1) }
  machine.masks[0] = 0x5555_3333_0f0f_00ff
  time_run(name, program, edit machine, design)
}

fn time_run(name: Str, program: Program, edit machine: Machine, design: Design) {
  start = Clock.monotonic()
  report = chainvec.run(program, edit machine, design)
  nanoseconds = (Clock.monotonic() - start).float_seconds() * 1e9
  each = (nanoseconds / F64(report.instructions)).to_fixed(1)
  total = (nanoseconds / 1e6).to_fixed(0)
  Console.print(
    "{name.pad_end(22)}{total.pad_start(6)} ms{each.pad_start(6)} ns an instruction, {report.cycles.with_commas()} cycles"
  )
}

// C = AB, for matrices that are stored by rows, taking 64 elements of a row of C at a time.
fn time_matrix_product(size: Int) {
  cells = size * size
  source = """
    strip: vmove v1, 0
      div s1, s0, {size}
      mul s1, s1, {size}     # The start of A's row.
      sub s2, s0, s1
      add s2, s2, {cells}    # The top of B's strip.
    term: load s3, s1
      vload v0, s2, 1
      vmul v0, v0, s3
      vadd v1, v1, v0
      add s1, s1, 1
      add s2, s2, {size}
      blt s2, {2 * cells}, term
      add s4, s0, {2 * cells}
      vstore v1, s4, 1
      add s0, s0, 64
      blt s0, {cells}, strip
    """

  var machine = Machine { memory: List.filled_by(3 * cells, address => address % 7) }
  time_run(
    "{size} by {size} product",
    Program.decode(chainvec.assemble(source)),
    edit machine,
    Design {},
  )
}

// A run that's over before any shortcut can pay.
fn time_tiny_runs() {
  source = "vload v0, 0, 16\nvmul v0, v0, 2\nvsum s0, v0"
  program = Program.decode(chainvec.assemble(source))
  var machine = Machine { memory: List.filled(1024, 1) }
  var cycles = 0
  start = Clock.monotonic()
  for _ in 0..passes { cycles += chainvec.run(program, edit machine).cycles }
  each = ((Clock.monotonic() - start).float_seconds() * 1e9 / F64(passes)).to_fixed(0)
  Console.print("A run of 3 instructions takes {each} ns, for {cycles / passes} cycles")
}

// These never settle into a pattern, or keep breaking it.
fn time_awkward_programs() {
  draw =
    "mul s9, s9, 6364136223846793005\nadd s9, s9, 1\ndiv s1, s9, 1099511627776\nband s1, s1, 1023"
  time("random branches", "{draw}\nblt s1, 512, skip\nadd s2, s2, 1\nskip: add s3, s3, 1")
  scatter = "{draw}\nload s2, s1\nband s3, s1, 31\nvload v0, s1, s3\nstore s2, s3"
  time("random banks", scatter)
  time("random, 1,000 banks", scatter, Design { banks: 1000 })
  time("random, most banks", scatter, Design { banks: 65_536 })
  time("random lengths", "{draw}\nband s1, s1, 63\nlength s2, s1\nvload v0, 0, 1\nvadd v1, v1, v0")
  time("crossing strides", "vload v0, 0, 12\nvload v1, 0, 1\nvstore v0, 900, -7\nvstore v1, 3, 12")
  time("short rows at the end", "length s1, 3\nvload v0, 4090, 1\nvstore v0, 4093, 1")
  time(
    "wide division",
    "vload v0, 0, 1\nvmul v1, v0, 987654321987654321\nvdiv v2, v1, 7\nvrem v3, v1, v0",
  )
}

fn main() {
  time("scalar", "mul s1, s0, 3\nbxor s2, s2, s1\nadd s3, s3, s2\nmax s4, s4, s3")
  time("arithmetic", "vadd v0, v0, s0\nvmul v1, v0, v0\nvxor v2, v2, v1\nvsub v3, v2, v0")
  time("masked", "vlt m1, v0, v1\nvadd v0, v0, 3 if m1\nvadd v1, v1, 2 if m0\nvsum s1, v0 if m0")
  time("stride 1", "vload v0, 0, 1\nvload v1, 70, 1\nvstore v0, 200, 1\nvstore v1, 300, 1")
  time("stride 12", "vload v0, 0, 12\nvload v1, 1, 12\nvstore v0, 2, 12\nvstore v1, 3, 12")
  time(
    "stride 12, 17 banks",
    "vload v0, 0, 12\nvload v1, 1, 12\nvstore v0, 2, 12\nvstore v1, 3, 12",
    Design { banks: 17 },
  )
  time(
    "gather and scatter",
    "vindex v1\nvmul v1, v1, v1\nvgather v0, 0, v1\nvscatter v0, 9, v1 if m0",
  )
  time("slides", "vload v1, 0, 12\nvslide v2, v1, 1\nvslide v3, v1, -9\nvsub v1, v2, v3")
  time_matrix_product(512)
  time_awkward_programs()
  time_tiny_runs()
}
