# micropack

micropack shrinks a processor's microcode, so that it fits in fewer memory chips. It's for people
who build a processor of their own.

Microcode is a table with a row for each step of each instruction. In its *wide* form, a row has a
bit for every signal, and a *successor* that says which row comes next. micropack encodes signals
that are never on together as short *fields*, and moves combinations that repeat to a second table
if that saves bits. It prints the layout and the bits saved, and then runs your test programs from
both the wide and the packed version. It can also keep the fields that you've already wired, pack
for the chips that you can buy, and write an image for each chip.

## Packing a machine

You describe your processor and its microcode in a machine's file, since none is built in. From the
top of this project, these commands build micropack, pack an 8-bit processor and run one program:

    stet build -o tmp/micropack
    tmp/micropack examples/campus8.machine examples/fibonacci.program

The second command prints this:

    First table: 137 words of 10 bits
      bits 0-3  field    0=(none) 1=pc_out 2=sp_out 3=a_out 4=b_out 5=x_out 6=t_out 7=mem_out 8=add 9=adc 10=sub 11=and 12=or 13=xor 14=shl 15=shr
      bit 4     field    0=(none) 1=carry_in
      bits 5-9  pointer  a word of the second table

    Second table: 30 words of 22 bits
      bit 0       field   0=(none) 1=alu_out
      bits 1-4    field   0=(none) 1=pc_in 2=mar_in 3=ir_in 4=a_in 5=b_in 6=x_in 7=t_in 8=mem_in 9=show 10=stop
      bits 5-7    field   0=(none) 1=mar_index 2=left_a 3=left_b 4=left_x 5=pc_inc 6=sp_inc 7=sp_dec
      bits 8-9    field   0=(none) 1=right_b 2=right_t 3=right_one
      bit 10      field   0=(none) 1=zero_in
      bits 11-13  step    0=next 1=goto 2=dispatch 3=if(zero) 4=if(carry)
      bits 14-21  target  the row that goto and if lead to

    Dispatch table: 64 words of 8 bits
      the first row for each value of ir

    Version     Words x width                 Bits
    wide        137 x 49 + 64 x 8            7,225
    one level   137 x 27 + 64 x 8            4,211
    two levels  137 x 10 + 30 x 22 + 64 x 8  2,542
    Saved 4,683 of 7,225 bits (64.8%).

    examples/fibonacci.program: passed
      wide    halted after 320 cycles, and printed 1 1 2 3 5 8 13 21 34 55 89 144 233
      packed  halted after 320 cycles, and printed 1 1 2 3 5 8 13 21 34 55 89 144 233

    1 of 1 program passed.

### Reading the layout

The first table has a word for each row of the microcode, in order from row 0. Each line below a
table's heading gives some bits of its words, where bit 0 is the lowest, and says what they hold.

- A `field` holds the code of the one signal that's on. Here, a 3 in bits 0-3 of the first table
  turns on `a_out`, and a 0 turns on none of that line's signals. Each field needs a decoder.
- The `pointer` is the address of a word in the second table, which holds the rest of the row. Here
  the 137 rows share 30 such words. If no second table was found that saves bits, the layout says
  so, and the whole row is in the first.
- The `step` says which row comes next. `next` is the row below, and `goto` is the row whose number
  is in `target`. `if(zero)` goes to the target if `zero` isn't 0, and otherwise to the row below.
  `dispatch` looks up the opcode, which here is `ir`, in the dispatch table.

A line that begins with `no bits` always holds 0, and needs no wires. If some signals are in no row,
a line that begins with `Never on:` lists them.

The sizes compare the wide version, the fields in one level, and any version with two levels. Each
is the sum of its tables, including the dispatch table. The last one is the store that the layout
describes, and the saving is measured from the wide one.

### Options and exit codes

You can give any number of programs, or none. `--tables` also lists every word to be programmed, in
binary with bit 0 on the right. `--max-cycles N` changes how long a program may run, from 10 million
cycles. Each number that a program prints takes 16 bytes of memory until that program ends.

The command exits with 1 if a program fails, 2 for a bad file or option, 3 if output was lost or an
image can't be written, and 141 if the pipe that it prints to is closed. That goes for `--help` too.

## How small the store gets, and how long that takes

Take the signals that are used and not pinned, in their declared order, and cut them anywhere into
runs, so that no row uses two of a run. Their fields never take more bits than the best such cut. So
it helps to declare signals that belong together next to each other.

With up to 16 fields and 1,000 rows, the store has the fewest bits that are possible for its fields.
With `--chip`, it has the fewest chips and then bits, among the layouts that are allowed. In a
larger machine, the search also looks for signals that repeat together among many that don't.

Otherwise the searches may miss. Narrower fields may exist, and in a larger machine, so may a better
second table, even where none was used. The fields are chosen without regard to the second level, so
other fields might also give a smaller store. With `--chip`, a further search goes through the
choices that could be better. It stops after about a second's work, which can be too little for
dozens of fields or thousands of rows.

The example is packed at once. Packing 65,536 rows of 960 signals takes about a second if the rows
repeat and the signals fall into clear fields, and about a minute if they're random. Time and memory
can grow with the square of the number of signals. `--chip` searches a second time, so it can take
about twice as long, and a second more.

## Chips and their images

This command packs the example for chips of 64 words of 8 bits, and writes an image for each:

    tmp/micropack examples/campus8.machine examples/fibonacci.program --chip 64x8 --images tmp/roms

`--chip WORDSxBITS` names a chip, with a power of two from 2 to 1048576 words, and from 1 to 32
bits. The fields stay the same, but what moves to the second table is chosen for the fewest chips,
and then the fewest bits. A second level is used only if it saves both. After the layout, it prints:

    Version     Words x width                Bits  Chips
    wide        137 x 49 + 64 x 8           7,225     22
    one level   137 x 27 + 64 x 8           4,211     13
    two levels  137 x 8 + 45 x 25 + 64 x 8  2,733      8
    Saved 4,492 of 7,225 bits (62.2%).

    Chips to buy: 8 of 64 x 8
    first-0-0: words 0-63, bits 0-7, sum 07f6
    first-1-0: words 64-127, bits 0-7, sum 13a3
    first-2-0: words 128-136, bits 0-7, sum 3b71
    second-0-0: words 0-44, bits 0-7, sum 2596
    second-0-1: words 0-44, bits 8-15, sum 1ea7
    second-0-2: words 0-44, bits 16-23, sum 12ef
    second-0-3: words 0-44, bits 24-24, sum 3f95
    dispatch-0-0: words 0-63, bits 0-7, sum 107f

Each table has its own chips. It's cut into banks of WORDS words, and each bank into slices of BITS
bits. A chip is named table-bank-slice, and its line gives the table's words and bits that it holds.
The sum is that of its image's bytes, modulo 65536, as a burner shows it. A packed store that needs
over 1,000 chips is refused.

`--images DIR` needs `--chip`, and writes a raw file for each chip, such as `DIR/first-0-0.bin`. A
file has WORDS words, each in the fewest whole bytes that hold BITS, with the low byte first. It
starts with the bank's first word, and bit 0 is the slice's lowest. Every other bit is 1.

DIR has to be empty, or else missing, and then it's made. The images are written last, and only if
no program failed. If one can't be written, the others are removed, or the error says that the disk
wouldn't allow that either. A run that's killed may leave only some, so trust a folder once you've
seen the last line, which here is `Wrote 8 images to tmp/roms.`

## A machine's file

A machine's file declares the processor's parts and signals, and then lists the rows of its
microcode. This one counts:

    memory 16 4                # 16 words of 4 bits. The size is a power of two, up to 2^24
    register pc 4              # a width is from 1 to 64 bits
    register n 8
    bus opcode 4               # 0 in a cycle when no signal drives it
    wire is_small 1 = n < 3    # always has this value

    signal read: opcode = memory[pc], pc = pc + 1
    signal up: n = n + 1
    signal show: print n
    signal stop: halt
    signal spare               # a signal needn't do anything, if you only want it packed

    dispatch opcode else end   # the opcode, of up to 16 bits, and where an unknown one goes

    fetch: read -> dispatch
    instruction count 1:       # a label, and the first row of opcode 1
      up
      show -> count if is_small
      -> fetch
    instruction end 0:
      00010 -> fetch           # a row in bits, one for each signal, with the first on the left

A row is the signals that are on for one cycle. It ends with `-> LABEL`, `-> LABEL if NAME`,
`-> dispatch` or `-> next`, and with no arrow it goes on to the next row. `if` takes the jump when a
register, bus or wire isn't 0. Only labels can be used above the line that declares them.

In a cycle, buses and wires settle in the order that they're declared. Registers and the memory then
change together, so the row's other signals and its successor see their old values. An expression
uses one of `<< >> == != <` once, or one of `+ - & | ^` any number of times. It's worked out in 64
unsigned bits, and cut to the width of whatever receives it. Numbers may start with `0x` or `0b`.

### Fields that are already wired

Any change to the rows can change the fields and their codes. Once a decoder is soldered, pin its
field with a line in the machine's file:

    field a_out b_out x_out

The field then holds just those signals. Code 0 is none, and they take the codes from 1 in the
line's order, even if every row uses the field or one of them is never on. The layout shows it as:

    bits 0-1  pinned  0=(none) 1=a_out 2=b_out 3=x_out

A file may have any number of these lines, each anywhere below the signals that it names. A signal
can be pinned only once, and a row that uses two signals of one pinned field is refused. The other
signals are grouped among themselves.

A pin fixes the codes and not the place, so a pinned field may move to the second table like any
other. In each table the pinned fields come first, in the order of their lines.

A condition can't be pinned. The conditions take the step codes from 3, in the order that their
registers, buses and wires are declared, and one that no row tests has no code. So starting or
ceasing to test one moves the codes of those that are declared below it. No other change to the rows
moves any.

## A program's file

A program's file lists the words to load into the machine's memory. This one is for the machine
above:

    expect 1 2 3 4    # what it should print, if you want that checked
    count count
    done: end

Each instruction, label or number is one word, loaded from address 0. Everything else starts at 0,
and the machine starts at its first row. A program passes if it halts, prints what it expects, and
leaves both versions with the same output, cycle count, registers and memory.

An instruction's name assembles to its bare opcode. If the opcode is only part of a word, as with
`wire op 4 = ir >> 4`, write the words as numbers, such as `0x13`.

A program with no word and no `expect` line would test nothing, so it's a mistake in its file.
Comments and the labels that begin lines aren't words.

## What's proved

The proofs trust Stet's libraries, and assume that memory doesn't run out. They are about the
machine and the programs as they were read, and each covers one step of the work, such as packing.

**Packing loses nothing.** It always ends, and never crashes unless the wide version would take
petabytes. Every row, read back from the packed bits, has exactly its original signals and
successor, and every opcode has its original first row. No row uses two signals of one field, and
each signal that's used or pinned has just one code. Each run also checks the rows and the fields,
though it's proved that those checks pass.

**The sizes are right.** The packed size is the sum of the three tables, and no row depends on a bit
outside them. It's never more than the wide size, which counts the dispatch table and, in each row,
a bit for each signal and enough bits for the largest step code and target. A second level is used
only if it's smaller than one level of the same fields. A field has a code for "none" only if it's
pinned or some row needs one, and the fields that aren't pinned never take more bits than any cut of
their signals into runs.

**Wired codes stay the same.** A pinned field has just its own signals, and no other field has any
of them. In every row, it holds the pinned code of the signal that's on, or 0 if none is. The
conditions are just the parts that some row tests, and take their codes in the order they were read.

**Packing for a chip is as safe.** It too ends without a crash, keeps every row, opcode and pinned
code, and never takes more bits than the wide version. Its fields are the same as without `--chip`.
It never takes more chips than the wide version, one level or the layout without `--chip`, and it
uses a second level only if that saves both chips and bits. Every bit of every table is on a chip
that's counted, no chip is given more than it can hold, and at most 1,000 are listed. An image has
its chip's size, and holds that chip's bits of the table, with every other bit 1.

**No file can crash the reader or the emulator.** In a machine that's accepted, every successor and
opcode leads to a row, no signal is pinned twice, and no row uses two signals of a pinned field. A
program that's accepted has a word or an `expect` line, and fits in the memory. Both versions give
the emulator the same signals and successor for a row, and each operator gives the right result.

**A program passes exactly when** both versions halt in the same state, with any output that it
expects. If no error stops the command, it succeeds exactly when all of its test runs pass. No image
is written until there have been as many runs as programs and all have passed, and nothing else
changes a file. The files are loaded before any of the layout is printed, and all standard output
goes through the one function that reports its loss.

## What's only tested

It's only tested that a file is read as what it says, and that a bad one is refused. The tests write
random machines and programs in varied spellings, and compare them with what's read. What the
emulator does in a cycle is compared with a plain model on thousands of random machines, so it's
also only tested that both versions end in the same state.

All that the command prints or saves is only tested, and so are its exit codes, and that it uses the
chip, the programs and the folder that you named. For random machines, the tests rebuild every row
from just the printout, or from the printout and the images. They also check the sizes, the list of
chips, and the codes and order of the pinned fields and the conditions.

It's only tested that a folder with files in it is refused, and that a run leaves all of its images
or none. The tests fill the disk, fail each change to it in turn, and have several runs write to one
folder at once.

How small the second table makes the store is only tested, and so is the time that packing takes.
Random stores of up to 11 fields are compared with every choice of what to move, and one of 16
fields and 1,000 rows is compared with its known best. In larger machines of 512 rows, the tests
expect 24 signals that hold one of 128 patterns to be found among 64 random ones.
