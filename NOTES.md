# Notes

## Open questions
- SPEC.md doesn't say what the processor is. So the file that holds the microcode also says what
  each signal does, and no processor is built in.
- Is a field's decoder a table? Here it isn't. Each code turns on at most one signal, so a plain
  decoder chip does the job and stores no bits. The dispatch table, which takes an opcode to its
  first row, is one, and is counted in both versions.

## Rules that must always hold
1. Every packed row expands to exactly its original signals and successor.
2. Two signals share a field only if no row uses both.
3. The reported size includes every table: buy that many bits, and the machine runs.
4. A second level is used only when it saves bits.
5. Packing never makes the control store larger.
6. A test program is only said to agree if it did the same thing on both versions.

## Other rules
- The same file always gives the same layout.
- A size counts the words that are used, and isn't rounded up to a chip's. The dispatch table has a
  word for every value of the opcode.
- The wide version stores its successors and its dispatch table as tightly as the packed one does.
- A successor's step and target can move to the second table, as a field can.
- A signal that's never on takes no bits, and is listed. A field that every row uses has no code for
  "none", so a signal that's always on takes no bits either.
- A machine is refused if a row sets the same register, bus, memory or printer twice, or if its last
  row could go on to a row below it.
- A file is UTF-8, and its lines end with LF or CR LF. Any other break inside a line is refused,
  even in a comment, where it could hide the next line.
- A label alone on a line isn't a row. A row with no signals needs its arrow, as in `-> next`.
- A row that halts still does the rest of its work. A memory address wraps around.
- Every file is read before anything is printed, so a mistake in one program stops them all.
- A program that doesn't halt shows only the first 20 numbers that it printed.
