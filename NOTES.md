# Notes

## Open questions
- SPEC.md doesn't say what the processor is. So the file that holds the microcode also says what
  each signal does, and no processor is built in.
- Is a field's decoder a table? Here it isn't. Each code turns on at most one signal, so a plain
  decoder chip does the job and stores no bits. The dispatch table, which takes an opcode to its
  first row, is one, and is counted in both versions.
- Should a step's code count only the kinds of step that a machine uses? Here the codes are fixed:
  0 is next, 1 is goto, 2 is dispatch, and each condition has one from 3 up. So a machine that lacks
  one of the first three can have a bit to spare in each row, in both versions, and a second table
  may be used just to save that bit. The two rows `x: a -> y` and `y: b -> x` get 5 bits in two
  tables, where counting only the kinds that are used would give 4 in one.
- How hard should it look for the smallest store? Here it picks the narrowest fields that it finds,
  and then the columns to move, with a fixed effort. The example takes 2,542 or 2,670 bits,
  depending on the order of its `signal` lines. A few signals that repeat together can be missed
  among dozens that are random. Trying several groupings, or more choices of columns, would take
  longer and could change the layouts that it gives today.

## Rules that must always hold
1. Every packed row expands to exactly its original signals and successor.
2. Two signals share a field only if no row uses both.
3. The reported size includes every table: buy that many bits, and the machine runs.
4. A second level is used only when it saves bits.
5. Packing never makes the control store larger.
6. A test program is only said to agree if it did the same thing on both versions.

## Other rules
- The same file always gives the same layout.
- A size counts the words that are used, and isn't rounded up to a chip's. The dispatch table has a
  word for every value of the opcode.
- The wide version stores its successors and its dispatch table just as one packed level does.
- A successor's step and target can move to the second table, as a field can.
- A signal that's never on takes no bits, and is listed. A field that every row uses has no code for
  "none", so a signal that's always on takes no bits either.
- A machine is refused if a row sets the same register, bus, memory or printer twice, or if its last
  row could go on to a row below it.
- A file is UTF-8, and its lines end with LF or CR LF. Any other break inside a line is refused,
  even in a comment, where it could hide the next line.
- A label alone on a line isn't a row. A row with no signals needs its arrow, as in `-> next`.
- A row that halts still does the rest of its work. A memory address wraps around.
- Every file is read before anything is printed, so a mistake in one program stops them all.
- A program that doesn't halt shows only the first 20 numbers that it printed.
