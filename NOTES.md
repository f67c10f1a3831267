# Notes

## Open questions
None.

## Rules that must always hold
1. Every packed row expands to exactly its original signals and successor.
2. Two signals share a field only if no row uses both.
3. The reported size includes every table: buy that many bits, and the machine runs.
4. A second level is used only when it saves bits, and with `--chip`, only when it saves chips too.
5. Packing never makes the control store larger.
6. A test program is only said to agree if it did the same thing on both versions.
7. Chips burned from the images, and wired as printed, give every row exactly its original signals
   and successor, and every opcode its first row.
8. The count of chips includes every one that's needed, and is never more than the wide version, one
   level or the layout without `--chip` would take.
9. A run that ends by itself leaves all of its images or none.
10. In every layout that's printed and every image that's written, a pinned field has just the
    signals of its line, each with the code that the line gives it.
11. A condition's step code depends only on which conditions are tested, and the order of their
    declarations.
12. The fields of the signals that are used and not pinned never take more bits than the best cut of
    their declared order into runs.

## Other rules

### Packing
- The searches make a fixed effort, so the same file and the same chip always give the same layout,
  though the order of the `signal` lines can change its size.
- The best cut into runs is used only if it's narrower than the fields that the search found. That
  goes by the fields' own bits, whatever the second table then saves.
- Every field counts toward the limit for the best second table, even one that's pinned or takes no
  bits.
- Of second tables that tie, the first that's found is used. With `--chip`, that may differ from the
  one without it, though both take the same chips and bits.
- The signals that aren't pinned get the fields that they would if the pinned ones didn't exist.
- Unless it's pinned, a signal that's never on takes no bits, and nor does one that's always on.
- Step code 0 is next, 1 is goto and 2 is dispatch, even in a machine that lacks one of those and
  might do with fewer bits.

### Sizes
- A field's decoder isn't a table, and takes no bits or chips. The dispatch table has a word for
  every value of the opcode.
- A size in bits counts the words that are used, and isn't rounded up to a chip's.
- The wide version stores its successors and its dispatch table just as one packed level does.

### Files and programs
- A file is UTF-8, and its lines end with LF or CR LF. Any other break inside a line is refused,
  even in a comment, where it could hide the next line.
- A mistake in one program's file stops all of the programs from running.
- A label alone on a line isn't a row. A row with no signals needs its arrow, as in `-> next`.
- A machine is refused if a row sets the same register, bus, memory or printer twice, or if its last
  row could go on to a row below it.
- A row that uses two signals of one pinned field is reported at the first such row, and the error
  names the `field` line too.
- `field` is a keyword in a program's file too, so it can't be a label there.
- A program with no word and no `expect` line is reported at its line 1.
- A row that halts still does the rest of its work. A memory address wraps around.

### The printout and the images
- A program that doesn't halt shows only the first 20 numbers that it printed.
- A count of chips or images has commas, as a count of bits does. A chip's shape has none, as in
  `1,000 of 1024 x 8`.
- A control character in the name of a program or of the images' folder is printed as a stand-in.
- The folder for images is made, with any missing above it, only when they're about to be written.
  It stays, empty, if they can't be. A link to an empty folder will do. A link that leads nowhere,
  or a folder that can't be looked into, is refused like a full one.
- If the folder is no longer empty when the images are due, as when another run got there first,
  none is written and the exit code is 3.
- If only the printout's last line is lost, the images all stay, though the exit code isn't 0.
