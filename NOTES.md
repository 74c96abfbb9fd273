# Notes

## Open questions
SPEC.md leaves the processor to be invented. These choices change the timings that a class will see.
- Should a masked-off element cost time? Here it keeps its turn in its unit and its bank, since a chained mask isn't known when the instruction starts. So a mask's bits never change a timing.
- Should instructions of different lengths chain? Here they don't: changing the length waits for the vector work in flight.
- Should loads and stores overlap? Here there is one memory port, as on the Cray-1, so they take turns.
- Should a load wait out the latency of an earlier store to the same word? Here it only waits for the bank, and still gets the new word. In `store 7, 0` and `load s0, 0`, the load starts at cycle 8, and the store finishes at 12.
- Should overflow fault? Here arithmetic wraps at 64 bits.
- May a run go on for ever? Here it can't, since its count of cycles would overflow: at some point after 2^56 cycles it fails with `too_many_cycles`, whatever its `instruction_limit`.

These let a user's mistake pass without a warning.
- Should a lone carriage return end a line? Here only LF and CR LF do, so text with only CRs that begins with a comment is an empty program.

## Rules that must always hold
1. An element that is masked off, or beyond the current length, never changes and never faults.
2. A chained operation never uses an element before it's produced.
3. No memory bank accepts a second access while it's still busy.
4. The answers are those of running one instruction at a time, whatever the banks, latencies and chaining.
5. No instruction waits longer than the timing rules make it, so a good layout is never charged for a collision.
6. An instruction that faults changes nothing, and no bytes can crash the program that runs them.
7. Each line of a chart names the instruction that really had that timing.
8. A label never becomes an address, a stride or a value.

## Other rules
- A run starts at cycle 0 with idle units and banks, but with whatever the machine's registers, length and memory hold.
- A run that faults or reaches its limit returns no timings. A vector fault names the lowest element at fault.
- If several elements are stored at one address, the last of them stays.
- An element's address is worked out exactly, so a huge stride faults and can't wrap around into memory.
- The least word divided by -1 is itself, with a remainder of 0. A remainder has the sign of the dividend.
- At length 0, a vector instruction takes as long as at length 1, but uses no bank. A sum or a count is then 0.
- A jump's target is an instruction's number, from 0. It may be just past the last instruction, and any other outside the program is refused before the run.
- A label has letters, digits and underscores, doesn't begin with a digit, and isn't `if` or a register's name. Numbers are decimal, and commas count as spaces.
- A label that isn't a target is only reported if its line has no other mistake, and the message names the leftmost. It's reported ahead of a wrong instruction on a later line.
