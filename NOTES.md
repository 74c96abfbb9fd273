# Notes

## Open questions
None.

## Rules that must always hold
1. An element that is masked off, or beyond the current length, never changes, never faults and touches no word of memory. Nothing from beyond the length ever slides into a result.
2. A chained operation never uses an element before it's produced, in any mixture of instructions.
3. No memory bank accepts a second access while it's still busy, in any mixture of instructions.
4. The answers are those of running one instruction at a time, whatever the banks, latencies and chaining.
5. No instruction waits longer than the timing rules make it, so a good layout is never charged for a collision.
6. Turning chaining on never makes any instruction start or end later.
7. Each gather and scatter is timed by the indexes and the mask that it really read, on every lap of a loop, and even if it overwrites those indexes.
8. An instruction that faults changes nothing.
9. No bytes can crash the program that runs them. Nor can asking for the positions between any two numbers, and charting them.
10. Each line of a chart names the instruction that really had that timing.
11. A label never becomes an address, a stride or a value.
12. Text assembles to the same bytes, or is refused with the same message, whichever line ending it uses.
13. A program that imports the package can be released.

## Other rules
- A run starts at cycle 0 with idle units and banks, but with whatever the machine's registers, length and memory hold.
- A run that faults or reaches its limit returns no timings. A vector fault names the lowest element at fault.
- At length 0, a vector instruction takes as long as at length 1, but uses no bank. A sum or a count is then 0.
- Even with chaining off, an instruction that overwrites a vector or a mask that a gather or a scatter reads can't start before element 0 counts as having entered. The scalar x is read at the true start, so it can be changed straight away.
- A slide waits for w[i + n] even if element i is masked off, and for w[i] even though it doesn't use it.
- If several elements are stored at one address, the last of them stays.
- An element's address is worked out exactly, so a huge stride or index faults and can't wrap around into memory.
- The least word divided by -1 is itself, with a remainder of 0. A remainder has the sign of the dividend.
- A jump's target is an instruction's number, from 0. It may be just past the last instruction, and any other outside the program is refused before the run.
- A label has letters, digits and underscores, doesn't begin with a digit, and isn't `if` or a register's name. Numbers are decimal.
- A label that isn't a target is only reported if its line has no other mistake, and the message names the leftmost. It's reported ahead of a wrong instruction on a later line.
