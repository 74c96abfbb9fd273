# Reviews

## 2027-01-07, after slides were added
**No bug was found.** Every answer and timing that was seen follows README.md. Some of those timings could mislead a class, and are listed below.

### What was tried
- 12,000 random programs on random designs, against a separate model in Python that goes an element at a time. They mixed slides with every other instruction, masks, lengths, loops, faults, limits and extreme words. Registers, memory, faults, both kinds of run's totals and every element's cycle agreed, over 11 million instructions.
- Against the same model: 400 strided loops long enough to make and give up panels, 8 runs of 630,000 instructions with changing banks, and 6,000 rows divided beside multiples of the divisor, up to 2^50 and 2^63.
- As a package that another program adds: the README's example, charts of 1 column and of the most columns, an empty or repeated `only`, and a million damaged byte programs. Each that decoded was run, and its listing assembled to the same bytes.
- Odd text: a byte order mark, mixed line endings, labels named like instructions or registers, misplaced masks, and numbers at and past a word's limits.
- Size: programs of a million lines or labels, and loops of 10 million instructions on up to 65,536 banks. None took more than about a second.

### For the owner to decide
These follow the written rules, and the worst is first. The design is the default unless it's given, and a slash ends a line.

1. **Should chaining, or another bank, be able to make a slide much slower?** NOTES.md says that waiting for two elements can slow a whole row, but not that this can reverse a comparison. Nothing in the report says why.
   - `vload v1, 0, 16` / `vslide v2, v1, 62` takes 1,014 cycles with chaining, and 581 without. The load's last word is ready at 516, yet the slide goes on at one element in 8 cycles until 1,012. With that stride, chaining first loses at n = 8, and at n = 32 it's 774 against 581.
   - Small slides meet it too. `vload v1, 0, 1` / `vslide v2, v1, 2` / `vsub v0, v2, v1` takes 128 cycles on 5 banks, and 148 on 6, though `bank_delay` falls from 38 to 21. On 6 banks the load takes 84 cycles, and the slide behind it takes 126.
2. **Should a slide onto itself hold up the next write to that register?** `vslide v1, v1, -8` / `vadd v1, v1, 1` takes 77 cycles, and `vslide v2, v1, -8` / `vadd v2, v2, 1` takes 71. With −32 they take 101 and 71. README.md's rule gives that wait. But NOTES.md says that such a slide keeps the old values that it needs "at no cost in cycles", and the slide has itself overwritten the words that the wait protects. This bears on the second open question in NOTES.md.
3. **Should a comma inside a number be refused?** Commas count as spaces, so `vload v0, 1,024`, with its stride forgotten, assembles without a warning as `vload v0, 1, 24`. With all its operands, such a line is refused.
