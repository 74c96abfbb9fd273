# Reviews

## 2027-01-07, after slides were added
**No bug was found.** Every answer and timing that was seen follows README.md. Some of those timings could mislead a class, and are listed below.

### What was tried
- 12,000 random programs on random designs, against a separate model in Python that goes an element at a time. They mixed slides with every other instruction, masks, lengths, loops, faults, limits and extreme words. Registers, memory, faults, both kinds of run's totals and every element's cycle agreed, over 11 million instructions.
- Against the same model: 400 strided loops long enough to make and give up panels, 8 runs of 630,000 instructions with changing banks, and 6,000 rows divided beside multiples of the divisor, up to 2^50 and 2^63.
- As a package that another program adds: the README's example, charts of 1 column and of the most columns, an empty or repeated `only`, and a million damaged byte programs. Each that decoded was run, and its listing assembled to the same bytes.
- Odd text: a byte order mark, mixed line endings, labels named like instructions or registers, misplaced masks, and numbers at and past a word's limits.
- Size: programs of a million lines or labels, and loops of 10 million instructions on up to 65,536 banks. None took more than about a second.

### For the owner to decide
These follow the written rules, and the worst is first. The design is the default unless it's given, and a slash ends a line.

1. **Should chaining, or another bank, be able to make a slide much slower?** NOTES.md says that waiting for two elements can slow a whole row, but not that this can reverse a comparison. Nothing in the report says why.
   - `vload v1, 0, 16` / `vslide v2, v1, 62` takes 1,014 cycles with chaining, and 581 without. The load's last word is ready at 516, yet the slide goes on at one element in 8 cycles until 1,012. With that stride, chaining first loses at n = 8, and at n = 32 it's 774 against 581.
   - Small slides meet it too. `vload v1, 0, 1` / `vslide v2, v1, 2` / `vsub v0, v2, v1` takes 128 cycles on 5 banks, and 148 on 6, though `bank_delay` falls from 38 to 21. On 6 banks the load takes 84 cycles, and the slide behind it takes 126.
2. **Should a slide onto itself hold up the next write to that register?** `vslide v1, v1, -8` / `vadd v1, v1, 1` takes 77 cycles, and `vslide v2, v1, -8` / `vadd v2, v2, 1` takes 71. With −32 they take 101 and 71. README.md's rule gives that wait. But NOTES.md says that such a slide keeps the old values that it needs "at no cost in cycles", and the slide has itself overwritten the words that the wait protects. This bears on the second open question in NOTES.md.
3. **Should a comma inside a number be refused?** Commas count as spaces, so `vload v0, 1,024`, with its stride forgotten, assembles without a warning as `vload v0, 1, 24`. With all its operands, such a line is refused.

## 2027-01-07, a second look, as a program that adds the package
**One bug was found: a program that imports the package can't be released.** No wrong answer or timing was seen.

### The bug
**Input.** Make a project with `stet new DIR tool`, remove its sample code and tests, and run `stet add PATH/TO/chainvec course/chainvec`. Put README.md's first example in src/main.stet, and run `stet release`.

**The right answer** is a release in out/. SPEC.md asks for "a package that other programs import", and a release is how a Stet program ships.

**What it did.** It exits with 1 and builds nothing, after about a minute:
```text
deps/course.chainvec/core/clock.stet:66: not proved: the prover wasn't run on it, because it assumes a claim that isn't confirmed
95 more claims weren't tried, since they depend on deps/course.chainvec/core/clock.stet:66.
release: FAILED: the claim at deps/course.chainvec/core/clock.stet:66 isn't proved.
```
- It does the same with `--fresh --thorough` on an idle machine, and for a caller that only assembles, decodes and lists `halt`. The caller's `stet prove` fails on that line too. With the package added but not imported, the release passes.
- A caller that runs `halt` can be released with the package as it was at 64c3419. With 8ad2ac5, the end of the ticket that strengthened the proofs, it fails in this way.
- These all pass, so the bug is easy to miss: the caller's `stet run`, `stet build` and `stet prove deps`, and this project's own `stet release`, of the package or of the demo. Whether the package or the toolchain is at fault wasn't settled.

### What was tried
- Six builds of one caller: plain, `--dev`, `--min`, `--no-avx512`, JavaScript and Wasm. On 6,000 random programs and designs, with 8 million instructions and 492 faults or limits, they gave the same answers, totals, traces and charts. Answers and faults also matched a new model in Python. A build for ARM compiled, but wasn't run.
- One setting changed at a time, on 5,000 programs without slides. No answer changed. Turning chaining off, or raising a latency or the busy time, never saved a cycle. Halving the banks did once, as in question 3.
- 200 tasks tracing one shared program, which matched the same runs made in turn.
- Memory, against README.md. A trace of 9 million instructions took 552 MB, and one of a million gathers in 3 million instructions took 805 MB. Runs of 100 million instructions with random banks stayed under 14 MB, on 16, 1,000 and 65,536 banks.

### For the owner to decide
These follow the written rules.

1. **Should `positions_between` stop at the end of a trace?** README.md's `first_ten` line panics on the trace from README.md's own example, which has 3 timings. The panic is documented, but callers will copy that line, and a student's short program then ends the lesson.
2. **Should charting part of a trace cost as much as listing the whole program?** A program of 100,000 lines is charted whole in 36 ms, and 50 lines at a time in 19 s. With 10,000 lines it's 3 ms and 0.2 s, so only a long, generated program would notice.
3. **May fewer banks be slightly faster, even without slides?** `vload v0, 0, 1` / `vload v1, 8, 2` / `vdiv v2, v3, 1` / `vdiv v2, v2, 1` takes 215 cycles on 16 banks, and 212 on 8. By timing rule 4, a load with a slower pace can start sooner, and so can what follows it.
