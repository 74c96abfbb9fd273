# chainvec

This package helps a teacher of numerical computing show why the layout of an array matters. It runs programs on an invented vector processor, and returns their answers and their timings. The processor *chains* its units, so that one can start on another's first result. Its memory is divided into *banks*, and each stays busy for a while after an access, so a layout that keeps coming back to one bank is slow.

## Comparing two layouts
Make a project with `stet new lesson tool empty`, and in it run `stet add PATH/TO/chainvec course/chainvec`. Put this in src/main.stet, and run it with `stet run`.

```stet
import course/chainvec { Machine, Program }

const size = 64

// Stores a matrix with these distances between its rows and between its columns. It then doubles
// the first column, and adds that up.
fn try_layout(name: Str, row_step: Int, column_step: Int) {
  var machine = Machine { memory: List.filled(size * size, 0) }
  for i in 0..size {
    for j in 0..size { machine.memory[i * row_step + j * column_step] = i + j }
  }

  program = Program.decode(chainvec.assemble("""
    vload v0, 0, {row_step}
    vmul v0, v0, 2
    vsum s0, v0
    """))

  trace = chainvec.run_traced(program, edit machine)
  Console.print("{name}, the sum is {machine.scalars[0]} after {trace.report.cycles} cycles")
  Console.print(chainvec.chart(trace, columns: 30))
}

fn main() {
  try_layout("By rows", row_step: size, column_step: 1)
  try_layout("By columns", row_step: 1, column_step: size)
}
```
It prints:
```text
By rows, the sum is 4032 after 529 cycles
                 start    end  banks  a column is 18 cycles
vload v0, 0, 64      0    504   +441  #############################
vmul v0, v0, 2      12    516         #############################-
vsum s0, v0         19    523          #############################

By columns, the sum is 4032 after 88 cycles
                start    end  banks  a column is 3 cycles
vload v0, 0, 1      0     63         ######################---
vmul v0, v0, 2     12     75             ######################--
vsum s0, v0        19     82               ######################--
```
The answer is the same both ways. By rows, though, a column's words are 64 apart, which puts them all in one of the 16 banks. The load ends 441 cycles later, and the instructions that are chained to it have to keep its pace.

A project's first `stet release` proves the parts of the package that it uses, which takes about a minute.

There's a longer lesson in demo/main.stet. It multiplies one matrix in several layouts, and gathers the same words in order, shuffled and bit-reversed. Build it with `stet build demo/main.stet -o tmp/demo`.

## The calls
| Call | What it does |
|-|-|
| `assemble(text)` | Returns a program's bytes, or fails with the line at fault. |
| `Program.decode(bytes)` | Checks the bytes. `listing()` turns the result back into text. |
| `run(program, edit machine, design, instruction_limit)` | Runs it, and returns a `Report` of totals, or fails with a `Fault`. The last two arguments are optional. Give a limit for a program that may never halt. |
| `run_traced(…)` | Returns a `Trace`, which has the `program`, its `report`, and `timings`, with a `Timing` for each instruction that ran. You can read those, but not change them. A timing's `cycle_of(i)` says when element i really entered its unit, even in a gather or a scatter, and panics unless i is below its `length`, which may be 0. |
| `chart(trace, columns, only)` | Draws a trace. `#` is elements entering a unit, and `-` is the last one passing through. The last two arguments are optional. |

To draw part of a run, give `only` a list of positions in `trace.timings`. They're drawn in the order given, and none at all gives empty text. A position outside the trace panics, as an index does. `positions_between(from, to)` takes any two numbers, and gives just the positions from the first up to but not including the second that are in the trace, in order. There may be none.
```stet
first_ten = chainvec.chart(trace, only: trace.positions_between(0, 10))
accesses = chainvec.chart(trace, only: trace.positions_where(timing => timing.unit == :memory))
```

## The processor
A `Machine` has `memory`, `scalars` s0 to s15, `vectors` v0 to v7 of 64 elements, `masks` m0 to m7, and a `length` that starts at 64. A word is a signed 64-bit integer. Arithmetic wraps and overflow isn't a fault, division rounds toward zero, and an address counts words.

A line of assembly looks like `again: vadd v2, v0, v1 if m0  # A comment`, and ends with LF, CR LF or a lone CR, in any mixture. Commas count as spaces, so `1,024` is two numbers. Below, x and y are scalar registers or numbers. p and q are vector registers, or else a scalar or a number for every element. w is a vector register, and may be v itself, and n is a number. A label can only be the target of `jump` or of a branch, and is refused anywhere else. The opcodes are in hex, and the top of core/format.stet gives the rest of the byte format.

| Instruction | Opcode | Unit | Effect |
|-|-|-|-|
| `halt`, `jump label` | 00, 01 | scalar | Passing the last instruction halts too. |
| `move s, x` | 02 | scalar | s = x |
| `load s, x`, `store y, x` | 03, 04 | memory | Reads or writes the word at x. |
| `length s, x` | 05 | scalar | Sets the length, and s, to the lesser of x and 64. |
| `beq bne blt ble bgt bge x, y, label` | 08 to 0d | scalar | Jumps if the comparison holds. |
| `add sub mul div rem min max band bor bxor s, x, y` | 10 to 19 | scalar | s = x op y. The last three work on bits. |
| `vindex v` | 20 | logic | v[i] = i |
| `vsum s, v` | 21 | add | s = the sum of v's elements |
| `vmove v, p` | 22 | logic | v[i] = p[i] |
| `vload v, x, y`, `vstore v, x, y` | 23, 24 | memory | Reads or writes v[i] at x + i × y. The stride y may be zero or negative. |
| `vgather v, x, w`, `vscatter v, x, w` | 25, 26 | memory | Reads or writes v[i] at x + w[i]. An index may be negative or repeated, and x alone needn't be in memory. |
| `vslide v, w, n` | 27 | logic | v[i] = w[i + n], or 0 if i + n is below 0 or isn't below the length. It reads w as it was before, and never faults. A mask says which elements of v are written, so element i + n needn't be on. |
| `veq vne vlt vle vgt vge m, p, q` | 28 to 2d | add | m[i] = whether the comparison holds |
| `vadd vsub vmul vdiv vrem vmin vmax vand vor vxor v, p, q` | 30 to 39 | multiply for `vmul`, divide for `vdiv` and `vrem`, logic for the last three, else add | v[i] = p[i] op q[i] |
| `mset m, x`, `mcount s, m` | 40, 41 | logic | Sets m[i] to bit i of x, or counts the elements that are on. |
| `mnot m, m`, `mand mor m, m, m` | 42 to 44 | logic | Combines masks into the first. |

The instructions from 20 up are vector instructions. They work on the elements below the length, and with `if m0`, only on those that are on in m0. Dividing by zero, an address outside memory or a negative length is a fault, which ends the run and leaves the machine as it was before that instruction.

## Timing
A `Design` sets `banks` (16), `bank_busy_cycles` (8), `chaining` (true), and each unit's latency: `logic_latency` (2), `add_latency` (6), `multiply_latency` (7), `divide_latency` (20) and `memory_latency` (12). Each number can be from 1 to 65,536. The scalar unit's latency is 1.

An instruction's first element enters its unit at its *start*, and its last at its *end*. Except in a gather or a scatter, the others are spread evenly between, rounding down, so the simulator only has those two numbers to work out. Each is the earliest cycle that these rules allow, with the start settled first.
1. Instructions start in order, at most one in a cycle. A unit takes at most one element in a cycle, and all of one instruction's before the next's. There's one memory unit, so loads and stores take turns.
2. An element's result is ready a latency after it enters. A sum or a count is only ready a latency after the end, and so is every result if chaining is off.
3. An element waits until that element is ready in each register that the instruction names, including its mask and its destination. It also waits until earlier instructions have read the element that it will overwrite. Scalars are read at the start.
4. A word's bank is its address modulo the number of banks, and an access keeps it busy. A load or a store starts once it could run, at the fastest pace that its stride allows, without meeting a busy bank. A load waits for an earlier store's bank and not for its latency, and gets the new word.
5. Changing the length waits until every vector result is ready, so instructions of different lengths don't chain.

A gather or a scatter would be charged a whole row for one collision if it were spread evenly, so it has these in place of rule 4.
- Its elements enter in order, at most one in a cycle, each as soon as the other rules allow it and its bank is free. Each that's in play keeps its bank busy, even if it repeats an address.
- When a later instruction waits for a vector or a mask that it writes or reads, element i counts as having entered at end − (length − 1 − i), as if all the waiting had come first. So a gather's consumer still chains, at full pace.

A slide is timed as `vmove` is, but its element i reads w[i + n] as it enters, if that's within the length. That adds two waits, which put off a start and never slow a row. The other rules then settle the start and the end as usual.
- A slide with n above 0 starts only once it could run at one element a cycle without reading any w[i + n] before it's ready. After `vload v1, 0, 1`, `vslide v2, v1, 1` runs from 13 to 76, and `vslide v2, v1, -1` from 12 to 75. After `vload v1, 0, 16`, `vslide v2, v1, 32` runs from 485 to 548.
- After a slide with n below 0, an instruction that overwrites w starts only once it could run at one element a cycle without any element j entering before the slide's element j − n. After `vslide v2, v1, -8`, `vadd v1, v1, v2` starts at 8. A gather waits an element at a time instead. A slide onto its own register keeps the old values that it needs, so it holds up later writes only as `vmove` does.

Turning chaining on never makes an instruction start or end later. Fewer banks can now and then be slightly faster, though, since by rule 4 a slower load can start sooner.

A masked-off element waits for its registers and keeps its turn in its unit. In a strided load or store it keeps its bank too, but in a gather or a scatter it has none. A run's `cycles` is when its last result is ready, and `bank_delay` is how much later the banks made instructions end. Some time after 2^56 cycles, a run fails with `too_many_cycles`, whatever its `instruction_limit`.

## Speed
In a loop, the simulator takes about 3 ns for a scalar instruction, and 7 to 10 ns for most instructions on a row, however many cycles those stand for. That's with AVX-512. A program whose banks or lengths never repeat takes 15 to 30 ns an instruction, and the smallest run takes 0.3 µs. A gather or a scatter of 64 elements takes about 500 ns, however long they wait. bench/main.stet measures those, and bench/lesson.stet times a whole comparison of layouts. Long strides through a large memory can miss the host's cache: going through a matrix of 4,096 by 4,096 words by rows and by columns at once takes about 400 ns an instruction.

A run takes four shortcuts, none of which changes an answer or a timing.
- It remembers how each stretch of instructions was timed, and looks that up when the stretch comes round again with the same banks and the same work in flight (core/clock.stet). That holds up to about 4 MB. A gather or a scatter is never looked up, and a short loop that has one gains nothing from this.
- An area that keeps being used with one stride is copied to a *panel*, where those words lie side by side, and is written back before the run returns (core/memory.stet). A panel is about as large as its area, which may be all of the machine's memory.
- A load, its scaling and its sum are *fused*, and carried out together, if every element is in play (core/fusion.stet).
- A row is divided by floats or by a reciprocal, where that's exact (core/division.stet).

A trace takes 64 bytes for each instruction that runs, and about 520 more for a gather or a scatter. It has its own copy of the program. A chart's time follows the lines that it draws, however long the program or the trace is (bench/charts.stet).

## What you can rely on
In short, it's proved that no program crashes a run, and that a trace's timings are ones that real hardware could keep to. That the answers are right, and that no wait is longer than it has to be, is only tested.

An element is *in play* if it's below the length and isn't masked off.

### What's proved
These hold of the code that runs, with its shortcuts, for any program, machine and design.

**No bytes can crash a run.**
- `Program.decode`, `run` and `run_traced` always end, and never panic.
- A run fails with `limit_reached` only after exactly that many instructions.

**An element that's out of play never changes or faults.**
- No instruction changes such an element in any vector or mask. It uses the mask that it was decoded with, and one with no mask has every element on.
- A vector instruction changes memory only at the addresses of elements in play. It faults exactly when one of those divides by zero or reaches outside memory.
- A slide gives each element of v that's in play the old w[i + n], or 0 if i + n is outside the length, so nothing from beyond the length slides in. It changes no other register.

**Your machine is left as the program left it.**
- An instruction that faults changes no register and no word of memory.
- A run starts from your `Machine`, and gives you back what the last instruction left, even after a fault. Moving words to a panel and back changes none of them.

**No element of a register is used too early.** This and the next promise are about what `run_traced` returns, with the cycles that `cycle_of` gives.
- Element i doesn't enter its unit until earlier instructions have produced element i of each register that it names, even across a change of length. A slide's element i also waits for w[i + n].
- No instruction overwrites an element before an earlier one has read it, even if that one is a slide into another register.
- No result is ready after the report's `cycles`.

**No bank or unit is used while it's busy.**
- No two accesses to a bank come closer than `bank_busy_cycles`, even within one instruction. The banks are those of the addresses that were really used, each time that the instruction ran.
- Instructions start in order, and don't overlap in one unit. A gather's or a scatter's elements enter one after another.

**Looking a timing up doesn't change it.** It's the one that would be worked out from the same waits, and no wait that's still due is lost.

**A trace carries the program that was run.**
- Each of its timings has the number of an instruction in that program. Only `run_traced` can make a trace.
- `positions_between` never panics, and gives just the trace's positions in that range, in order.

### Where the proofs stop
- Ending may take 2^56 cycles, so still give an `instruction_limit`.
- Running out of memory isn't covered, and a long trace can do that.
- `Timing.cycle_of` and `Timing.finish` may panic on timings that no run gave.
- Real hardware would need a buffer for a slide onto its own register. Once that has taken element j's turn, it or a later instruction may overwrite element j before the slide uses it, and the slide still gets the old value.
- Real hardware would need one for stores too. A load gets an earlier store's word as soon as the bank is free, even if the store hasn't finished.
- `stet add` counts the guards that stay in the compiled code, including those that these proofs show can't fail.

### What's only tested
The tests are cases worked by hand, and random programs on random designs.

- **The answers are right.** They're compared with a plain machine that goes one element at a time, and so is where a program jumps and halts, and which element a fault names. No instruction but a slide is proved to give the right value, so a store or a scatter that wrote the wrong words would pass the proofs.
- **Loads and divisions are right.** The routines that read memory, and that find a row's quotients without floats, are proved exact. How instructions use them is only tested. So are remainders, and quotients by floats, which are used when every dividend is within 2^50 of zero.
- **Nothing waits too long, or less than the timing rules say.** A needless wait, even one that a shortcut added, would pass the proofs, and some rules ask for a longer wait than safety does. So every element's cycle is compared with a plain clock that tries every cycle.
- **Chaining never makes an instruction start or end later.**
- **A report's totals are right,** and `run` gives the same ones as `run_traced`. Both pass your arguments on to the proved code, and its results back.
- **An instruction is what you wrote.** The proofs start from each instruction as it was decoded. The assembler and the decoding of opcodes, registers and numbers are only tested. So are each opcode's unit and latency, and whether it writes a register.
- **A chart shows the instruction that had each timing,** and charting what `positions_between` gives doesn't panic. The compiler refuses a caller who mixes the parts of two runs.
- **A program that imports the package can be released.** That's tried on the example above, and on a caller that uses every call.

To check it all, run `stet prove --thorough` and then `stet test --thorough --scripts`. core/schedule.stet has the exact meaning of the promises about timings.
