# micropack

Shrinks a processor's wide microcode. It encodes signals that are never on together as short fields,
and moves repeated combinations to a second table if that saves bits. It prints the layout and the
bits saved, and then runs test programs from both the wide and the packed control store. It can
also keep the fields that are already wired, pack for the chips that you can buy, and write an image
for each.

    stet build -o tmp/micropack
    tmp/micropack examples/campus8.machine examples/fibonacci.program

After the layout, which says what each bit of each table means, that prints:

    Version     Words x width                 Bits
    wide        137 x 49 + 64 x 8            7,225
    one level   137 x 27 + 64 x 8            4,211
    two levels  137 x 10 + 30 x 22 + 64 x 8  2,542
    Saved 4,683 of 7,225 bits (64.8%).

    examples/fibonacci.program: passed
      wide    halted after 320 cycles, and printed 1 1 2 3 5 8 13 21 34 55 89 144 233
      packed  halted after 320 cycles, and printed 1 1 2 3 5 8 13 21 34 55 89 144 233

    1 of 1 program passed.

Give it any number of programs, or none. `--tables` also lists every word to be programmed, in
binary with bit 0 on the right. `--max-cycles N` changes how long a program may run, from 10 million
cycles. Each number that a program prints takes 16 bytes of memory until that program ends.

The command exits with 1 if a program fails, 2 for a bad file or option, 3 if output was lost or an
image can't be written, and 141 if the pipe that it prints to is closed. That goes for `--help` too.

## How small the store gets

Take the signals that are used and not pinned, in their declared order, and cut them anywhere into
runs, so that no row uses two of a run. Their fields never take more bits than the best such cut. So
it helps to declare signals that belong together next to each other.

With up to 16 fields and 1,000 rows, the store has the fewest bits that are possible for its fields.
With `--chip`, it has the fewest chips and then bits, among the layouts that are allowed. In a
larger machine, the search also looks for signals that repeat together among many that don't.

Otherwise the searches may miss. Narrower fields may exist, and in a larger machine, so may a better
second table, even where none was used. The fields are chosen without regard to the second level, so
other fields might also give a smaller store.

## Chips and their images

    tmp/micropack examples/campus8.machine examples/fibonacci.program --chip 64x8 --images tmp/roms

`--chip WORDSxBITS` names a chip, with a power of two from 2 to 1048576 words, and from 1 to 32
bits. The fields stay the same, but what moves to the second table is chosen for the fewest chips,
and then the fewest bits. A second level is used only if it saves both. After the layout, it prints:

    Version     Words x width                Bits  Chips
    wide        137 x 49 + 64 x 8           7,225     22
    one level   137 x 27 + 64 x 8           4,211     13
    two levels  137 x 8 + 45 x 25 + 64 x 8  2,733      8
    Saved 4,492 of 7,225 bits (62.2%).

    Chips to buy: 8 of 64 x 8
    first-0-0: words 0-63, bits 0-7, sum 07f6
    first-1-0: words 64-127, bits 0-7, sum 13a3
    first-2-0: words 128-136, bits 0-7, sum 3b71
    second-0-0: words 0-44, bits 0-7, sum 2596
    second-0-1: words 0-44, bits 8-15, sum 1ea7
    second-0-2: words 0-44, bits 16-23, sum 12ef
    second-0-3: words 0-44, bits 24-24, sum 3f95
    dispatch-0-0: words 0-63, bits 0-7, sum 107f

Each table has its own chips. It's cut into banks of WORDS words, and each bank into slices of BITS
bits. A chip is named table-bank-slice, and its line gives the table's words and bits that it holds.
The sum is that of its image's bytes, modulo 65536, as a burner shows it. A packed store that needs
over 1,000 chips is refused.

`--images DIR` needs `--chip`, and writes a raw file for each chip, such as `DIR/first-0-0.bin`. A
file has WORDS words, each in the fewest whole bytes that hold BITS, with the low byte first. It
starts with the bank's first word, and bit 0 is the slice's lowest. Every other bit is 1.

DIR has to be empty, or else missing, and then it's made. The images are written last, and only if
no program failed. If one can't be written, the others are removed, or the error says that the disk
wouldn't allow that either. A run that's killed may leave only some, so trust a folder once you've
seen the last line, which here is `Wrote 8 images to tmp/roms.`

## A machine's file

    memory 16 4                # 16 words of 4 bits. The size is a power of two, up to 2^24
    register pc 4              # a width is from 1 to 64 bits
    register n 8
    bus opcode 4               # 0 in a cycle when no signal drives it
    wire is_small 1 = n < 3    # always has this value

    signal read: opcode = memory[pc], pc = pc + 1
    signal up: n = n + 1
    signal show: print n
    signal stop: halt
    signal spare               # a signal needn't do anything, if you only want it packed

    dispatch opcode else end   # the opcode, of up to 16 bits, and where an unknown one goes

    fetch: read -> dispatch
    instruction count 1:       # a label, and the first row of opcode 1
      up
      show -> count if is_small
      -> fetch
    instruction end 0:
      00010 -> fetch           # a row in bits, one for each signal, with the first on the left

A row is the signals that are on for one cycle. It ends with `-> LABEL`, `-> LABEL if NAME`,
`-> dispatch` or `-> next`, and with no arrow it goes on to the next row. `if` takes the jump when a
register, bus or wire isn't 0. Only labels can be used above the line that declares them.

In a cycle, buses and wires settle in the order that they're declared. Registers and the memory then
change together, so the row's other signals and its successor see their old values. An expression
uses one of `<< >> == != <` once, or one of `+ - & | ^` any number of times. It's worked out in 64
unsigned bits, and cut to the width of whatever receives it. Numbers may start with `0x` or `0b`.

### Fields that are already wired

Any change to the rows can change the fields and their codes. Once a decoder is soldered, pin its
field with a line in the machine's file:

    field a_out b_out x_out

The field then holds just those signals. Code 0 is none, and they take the codes from 1 in the
line's order, even if every row uses the field or one of them is never on. The layout shows it as:

    bits 0-1  pinned  0=(none) 1=a_out 2=b_out 3=x_out

A file may have any number of these lines, each anywhere below the signals that it names. A signal
can be pinned only once, and a row that uses two signals of one pinned field is refused. The other
signals are grouped among themselves.

A pin fixes the codes and not the place, so a pinned field may move to the second table like any
other. In each table the pinned fields come first, in the order of their lines.

A condition can't be pinned. The conditions take the step codes from 3, in the order that their
registers, buses and wires are declared, and one that no row tests has no code. So starting or
ceasing to test one moves the codes of those that are declared below it. No other change to the rows
moves any.

## A program's file

    expect 1 2 3 4    # what it should print, if you want that checked
    count count
    done: end

Each instruction, label or number is one word, loaded from address 0. Everything else starts at 0,
and the machine starts at its first row. A program passes if it halts, prints what it expects, and
leaves both versions with the same output, cycle count, registers and memory.

An instruction's name assembles to its bare opcode. If the opcode is only part of a word, as with
`wire op 4 = ir >> 4`, write the words as numbers, such as `0x13`.

A program with no word and no `expect` line would test nothing, so it's a mistake in its file.
Comments and the labels that begin lines aren't words.

## What's proved, checked and tested

The proofs trust Stet's libraries, and assume that memory doesn't run out. They cover the steps of
the work, such as packing for a chip or running a program. It's only tested that the command uses
the chip, the programs and the folder that you named, and prints or saves what each step gives it.

**Proved of packing,** for the rows and `field` lines as they were read.
- Packing always ends, and never crashes, unless the wide version would take petabytes.
- Every row, read back from the packed bits, has exactly its original signals and successor. Every
  opcode has its original first row.
- No row uses two signals of the same field. Each signal that's used or pinned has just one code, in
  one field. A field has a code for "none" only if it's pinned or some row needs it.
- The fields that aren't pinned never take more bits than any cut of their signals into runs.
- A pinned field has just its own signals, and no other field has any of them. In every row, its
  bits hold the pinned code of the signal that's on, or 0 if none is.
- The packed size is the sum of the first, second and dispatch tables, and no row depends on a bit
  outside them.
- The wide size is the dispatch table plus, in each row, a bit for each signal and enough bits for
  the largest step code and the largest target. The packed store is never larger. Both versions keep
  step codes for next, goto and dispatch, so a machine that lacks one might do with fewer bits.
- A second level is used only if the store is then smaller than with one level of the same fields.

**Proved of packing for a chip.**
- This too ends without a crash, and keeps every row, every opcode's first row and every pinned
  code. The fields are the same as without `--chip`, and the store never has more bits than the wide
  version.
- It never takes more chips than the wide version, one level or the layout without `--chip`. A
  second level is used only if it takes both fewer chips and fewer bits than one.
- Every bit of every table is on one of the chips that are counted, and no chip is given more words
  or bits than it has. No more than 1,000 chips are ever listed.
- An image has the chip's size. Each of its words has the bits of the table that the chip is given,
  and every other bit is 1. Putting those bytes in the right file is only tested.
- No image is written until there have been as many test runs as programs, and all have passed. Only
  writing the images changes any file.

**Proved of reading and running.**
- No text in a machine's or a program's file can crash the code that reads it.
- In a machine that's accepted, every successor and every opcode leads to a row, no signal is pinned
  twice, and no row uses two signals of a pinned field.
- Its conditions are just the registers, buses and wires that some row tests, and take their step
  codes in the order that those were read.
- A program that's accepted has a word or an `expect` line, fits in the memory, and runs on either
  version without a crash. Both versions give the same signals and successor for a row. Each
  operator gives the right 64-bit result.
- A program passes exactly when both versions halt in the same state, with any output that it
  expects. If no error stops the command, it succeeds exactly when all of its test runs pass.
- The machine and the programs are loaded before any of the layout is printed.
- All standard output, even the help, goes through one function. That the command then exits with 3
  if it's lost is only tested.

**Also checked on every run,** though it's proved that these checks pass: each packed row is
expanded and compared with its original, and each field is compared with every row.

**Only tested.**
- That a file is read as what it says, and that a bad one is refused. Random machines and programs
  are written out in varied spellings, and compared with what's read.
- What the emulator does in a cycle, and so that both versions end in the same state. On thousands
  of random machines, it's compared with a plain model that shares no code with it or the reader.
- The printed text and the exit codes. For random machines, a test rebuilds every row from the
  printout alone, and works out each size and the saving from the machine that was written.
- The list of chips, with its names, order and sums, and the files. For random machines, a test
  rebuilds every row from just the printout and the files.
- That a pinned field is read as its line gives it, is printed with those codes, and comes first in
  its table. About half of the random machines in those tests have pinned fields.
- That the conditions are printed with their codes, in the order of their lines in the file.
- That a folder with files in it is refused, and so that none of them is overwritten.
- That a run leaves all of its images or none. Tests fill the disk, fail each change to it in turn,
  and have several runs write to one folder at once.
- That with up to 16 fields and 1,000 rows, the bits or the chips are the fewest for those fields.
  Random stores of up to 11 fields are compared with every choice of what to move, and one of the
  largest size with its known best.
- How small any other store gets. In the tests, 24 signals that hold one of 128 patterns are always
  found among 64 random ones, in 512 rows. With `--chip`, the search goes through every choice that
  could be better, but its effort is fixed at about a second's work, which can be too little for
  dozens of fields or thousands of rows.
- How long it takes. The example is packed at once. 65,536 rows of 960 signals take from about a
  second, if the rows repeat and the signals fall into clear fields, to about a minute if they're
  random. Time and memory can grow with the square of the number of signals. `--chip` searches a
  second time, and can take about twice as long, and a second more.
