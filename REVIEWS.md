# Reviews

## 2027-01-09, of 85395da: no bug found

### What I tried
- 3,000 random machines, most with `field` lines among their rows, against a separate model. Every
  row and opcode came back from just the printout and the images. Pinned codes, widths and order,
  `Never on:`, sums, padding and each program's run all matched. The other signals got the fields
  that they get with the pinned ones deleted. In the 2,973 that were small enough to try every
  choice of what to move, the bits and the chips were the fewest for those fields.
- The example with all of its fields pinned, with and without the ticket's new row. No code changed.
- About 30 odd files, most with a bad or unusual `field` line. Files that were empty, cut short,
  doubled, swapped, piped in or reached by a link, and the command's own output as its input.
- About 35 kinds of folder for `--images`, six runs at once on one folder, a full or closed output,
  a limit on a file's size, and runs that were killed.
- 262,144 rows, 5,000 pinned fields, a pinned field of 4,096 signals, 20,000 conditions, and 991
  chips of 1048576 words. Each took under 5 s. In 33 machines built around a known second table, it
  found one as small.

### For the owner to decide
None of these breaks the spec or the ticket, but each could hurt a user. The worst is first.

1. **Should conditions keep their step codes?** NOTES.md calls the step codes fixed, but conditions
   are numbered in the order that rows first test them, and can't be pinned. In
   examples/campus8.machine, change `nop`'s row to `-> fetch if carry`, and add `-> fetch` below it.
   `3=if(zero) 4=if(carry)` becomes `3=if(carry) 4=if(zero)`. With every field pinned, no other code
   or bit moves, so it's easy to miss, and a sequencer that's already wired tests the wrong flag.
2. **Should a pin keep a field's place too?** The ticket lets it move. Pin each of the example's
   fields as it's printed. `carry_in` is bit 4 of the first table with `--chip 256x8`, and bit 4 of
   the second with `--chip 64x8`. Only the layout shows that the decoder has to be rewired.
3. **Is the search for fields good enough?** It can miss clear ones. Declare 12 sets of 15 signals,
   and write 512 rows in which each set has one random signal on, with a chance of 0.4. The sets fit
   in 48 bits. On four such machines it used 58 or 59, and `--chip 512x8` listed 8 chips. With the
   sets pinned, it listed 7. Each search took 0.1 s, so there's time to look harder. Order matters
   too: of 40 shuffles of the example's `signal` lines, 22 gave 2,542 bits and 18 gave 2,670.
4. **Should an empty program pass?** A program needs no `expect`, and opcode 0 halts the example.
   So a file of 0 bytes is reported as passed, and `--images` then writes the images.
5. **Should a run that's stopped clean up?** SIGTERM during `--chip 2x2 --images DIR` left 3 of the
   example's 638 images and a hidden temporary file. README.md warns of missing images. But after
   `rm DIR/*` such a folder only looks empty, and is still refused.
6. **Is the worst time acceptable?** 65,536 random rows of 960 signals, with 2% of them on, took
   59 s on four cores, and 117 s with `--chip 65536x8`. README.md said half a minute.

### What's called proved
I made four slips in a copy, and every claim of the command's `run` was still proved. It ran the
first program in place of each of the others, ignored `--chip` when packing, accepted a folder that
had files in it, and read a file after it had begun to print. README.md called the opposite of each
proved, or could be read that way. The committed program has none of these faults.
