# Reviews

## 2027-01-09, of 85395da: no bug found

### What I tried
- 3,000 random machines, most with `field` lines among their rows, against a separate model. Every
  row and opcode came back from just the printout and the images. Pinned codes, widths and order,
  `Never on:`, sums, padding and each program's run all matched. The other signals got the fields
  that they get with the pinned ones deleted. In the 2,973 that were small enough to try every
  choice of what to move, the bits and the chips were the fewest for those fields.
- The example with all of its fields pinned, with and without the ticket's new row. No code changed.
- About 30 odd files, most with a bad or unusual `field` line. Files that were empty, cut short,
  doubled, swapped, piped in or reached by a link, and the command's own output as its input.
- About 35 kinds of folder for `--images`, six runs at once on one folder, a full or closed output,
  a limit on a file's size, and runs that were killed.
- 262,144 rows, 5,000 pinned fields, a pinned field of 4,096 signals, 20,000 conditions, and 991
  chips of 1048576 words. Each took under 5 s. In 33 machines built around a known second table, it
  found one as small.

### For the owner to decide
None of these breaks the spec or the ticket, but each could hurt a user. The worst is first.

1. **Should conditions keep their step codes?** NOTES.md calls the step codes fixed, but conditions
   are numbered in the order that rows first test them, and can't be pinned. In
   examples/campus8.machine, change `nop`'s row to `-> fetch if carry`, and add `-> fetch` below it.
   `3=if(zero) 4=if(carry)` becomes `3=if(carry) 4=if(zero)`. With every field pinned, no other code
   or bit moves, so it's easy to miss, and a sequencer that's already wired tests the wrong flag.
2. **Should a pin keep a field's place too?** The ticket lets it move. Pin each of the example's
   fields as it's printed. `carry_in` is bit 4 of the first table with `--chip 256x8`, and bit 4 of
   the second with `--chip 64x8`. Only the layout shows that the decoder has to be rewired.
3. **Is the search for fields good enough?** It can miss clear ones. Declare 12 sets of 15 signals,
   and write 512 rows in which each set has one random signal on, with a chance of 0.4. The sets fit
   in 48 bits. On four such machines it used 58 or 59, and `--chip 512x8` listed 8 chips. With the
   sets pinned, it listed 7. Each search took 0.1 s, so there's time to look harder. Order matters
   too: of 40 shuffles of the example's `signal` lines, 22 gave 2,542 bits and 18 gave 2,670.
4. **Should an empty program pass?** A program needs no `expect`, and opcode 0 halts the example.
   So a file of 0 bytes is reported as passed, and `--images` then writes the images.
5. **Should a run that's stopped clean up?** SIGTERM during `--chip 2x2 --images DIR` left 3 of the
   example's 638 images and a hidden temporary file. README.md warns of missing images. But after
   `rm DIR/*` such a folder only looks empty, and is still refused.
6. **Is the worst time acceptable?** 65,536 random rows of 960 signals, with 2% of them on, took
   59 s on four cores, and 117 s with `--chip 65536x8`. README.md said half a minute.

### What's called proved
I made four slips in a copy, and every claim of the command's `run` was still proved. It ran the
first program in place of each of the others, ignored `--chip` when packing, accepted a folder that
had files in it, and read a file after it had begun to print. README.md called the opposite of each
proved, or could be read that way. The committed program has none of these faults.

## 2027-01-09, of fab64af: no bug found

This is a second look at the same code, in the places that the review above left.

### What I tried
- 2,000 random machines with registers, buses, wires, memory and every operator, at widths up to 64,
  against a separate emulator. The outputs, cycle counts and exit codes all matched. Three quarters
  were also given to a build from before the ticket, and the rest were run again on one core. Every
  printout was the same, byte for byte.
- 3,000 random programs for the example, which use all 60 of its instructions, against a model of
  the instructions that has no microcode. All printed what they should.
- 2,000 machines of 10 to 20 pinned fields and 64 to 1,000 rows, against every choice of what to
  move. With `--chip`, it always found the fewest chips, and then bits. Without it, see question 7.
- About 55 odd command lines, and 30 odd programs. `--max-cycles` at, above and below a program's
  last cycle. 5,000 programs with one that fails, which stopped the images.
- 16 paths for `--images` with dots and links, few file descriptors, and a slow non-blocking pipe.
  The machine's file overwritten during a run, and the folder removed or replaced by a file or a
  link. No file was lost, and no partial set of images was left.
- A program of 2^24 words on one line, one with a million labels, 65,536 instructions, and random
  stores up to 131,072 rows or 2,000 signals. Each took under 7 s. But on a machine with 500 wires,
  a program that never halts took 72 s to be reported.

### For the owner to decide
The six questions above are still open. None of these breaks the spec or the ticket either.

7. **Should the search for a second table look harder?** README.md says that it may miss the best,
   and the miss can be large. Write 512 rows of 88 bits, of which the first 24 are one of 128 random
   words, and the rest are random. Moving those 24 gives about 39,900 bits. On 6 of 10 such machines
   it reported 45,248 or 45,504, though `--chip 256x8` found the smaller layout each time. With the
   signals shuffled, `--chip 256x8` listed 23 chips on 4 of 5, where 21 would do. NOTES.md says "the
   fewest chips" without README.md's warning. Small machines do far better: it missed on 54 of the
   2,000 above, by 4% at most. Once it used no second table, where one saves 48 of 3,200 bits.
8. **Should a program with no `expect` pass, whatever it ran?** This widens question 4. `#` starts a
   comment, and nothing knows that an instruction takes a number. So on the example, the three lines
   `lda_i #5`, `out` and `hlt` load `out` as the number, print nothing, and are reported as passed.
9. **Should an instruction's name work when the opcode is only part of a word?** Many homemade
   machines have one like `wire op 4 = ir >> 4`. A name always assembles to the bare opcode, so
   there `lda v`, `out` and `hlt` all run as opcode 0, with no warning. Mine was reported as not
   halting. Written as numbers, `0x13 0xe0 0xf0 7`, the same program passes.
10. **Should it say that it's waiting for the folder?** Under `flock DIR`, a run with `--images DIR`
    prints its layout and then waits silently for that lock, until it's stopped.

One blemish: the last count has a comma on only one side, as in `4999 of 5,000 programs passed.`
