# Notes

## Open questions
None.

## Rules that must always hold
1. An element that is masked off, or beyond the current length, never changes and never faults.
2. A chained operation never uses an element before it's produced, in any mixture of indexed and strided instructions and slides.
3. No memory bank accepts a second access while it's still busy, in any such mixture.
4. The answers are those of running one instruction at a time, whatever the banks, latencies and chaining.
5. No instruction waits longer than the timing rules make it, so a good layout is never charged for a collision.
6. An instruction that faults changes nothing, and no bytes can crash the program that runs them.
7. Each line of a chart names the instruction that really had that timing.
8. A label never becomes an address, a stride or a value.
9. Text assembles to the same bytes, or is refused with the same message, whichever line ending it uses.
10. A gather or a scatter touches only the words and elements that are in play.
11. Each gather and scatter is timed by the indexes and the mask that it really had, on every lap of a loop.
12. A slide changes only the elements of v that are in play.
13. Nothing from beyond the length ever slides into a result.
14. A program that imports the package can be released.
15. Turning chaining on never makes any instruction start or end later.
16. Asking for the positions between two numbers, and charting them, never stops the caller.

## Other rules
- A masked-off element costs time, since it keeps its turn in its unit. In a strided load or store it keeps its bank too, so a mask's bits only change the timing of a gather or a scatter.
- A gather that overwrites its own indexes is timed by the indexes that it read.
- Each element of a gather waits until every earlier instruction has read that element of its destination, at that reader's own pace.
- An instruction that overwrites a vector or a mask that a gather or a scatter reads can't start before element 0 counts as having entered, even with chaining off. The scalar x is read at the true start, so it can be changed straight away.
- A slide waits for w[i + n] even if element i is masked off, and for w[i] even though it doesn't use it.
- The wait to overwrite a slide's source is worked out at one element a cycle, even for a load whose stride makes it slower.
- Changing the length waits for the vector work in flight, so instructions of different lengths don't chain.
- There's one memory port, so loads and stores take turns.
- A load waits for an earlier store's bank and not for its latency, and gets the new word. In `store 7, 0` and `load s0, 0`, the load starts at cycle 8, and the store finishes at 12.
- Arithmetic wraps at 64 bits, and overflow isn't a fault.
- A run fails with `too_many_cycles` some time after 2^56 cycles, whatever its `instruction_limit`.
- A run starts at cycle 0 with idle units and banks, but with whatever the machine's registers, length and memory hold.
- A run that faults or reaches its limit returns no timings. A vector fault names the lowest element at fault.
- If several elements are stored at one address, the last of them stays.
- An element's address is worked out exactly, so a huge stride or index faults and can't wrap around into memory.
- The least word divided by -1 is itself, with a remainder of 0. A remainder has the sign of the dividend.
- At length 0, a vector instruction takes as long as at length 1, but uses no bank. A sum or a count is then 0.
- A jump's target is an instruction's number, from 0. It may be just past the last instruction, and any other outside the program is refused before the run.
- A label has letters, digits and underscores, doesn't begin with a digit, and isn't `if` or a register's name. Numbers are decimal.
- A label that isn't a target is only reported if its line has no other mistake, and the message names the leftmost. It's reported ahead of a wrong instruction on a later line.
