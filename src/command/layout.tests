// The layout that the command prints: its step codes, its fields and its second table.
import server/scenarios { CommandResult, run_command }
import ../main { with_files }
import ./counters { stepping_counter, stepping_counter_report }

test "prints the layout and the bits saved" with scenarios {
  with_files([("counter", stepping_counter)], () => {
    expect run_command("counter") == CommandResult { stdout: stepping_counter_report }
    expect run_command("counter --tables").stdout
      == stepping_counter_report
        + "\nfirst 0 1000\nfirst 1 0111\nfirst 2 0101\nfirst 3 0110\n"
        + "dispatch 0 01\ndispatch 1 10\ndispatch 2 11\ndispatch 3 01\n"
  })
}

test "conditions take their step codes in the order that they're declared" with scenarios {
  flags = """
    register zero 1
    register carry 1
    signal add
    signal store
    top:
      add -> done if carry
      store -> top if zero
    done: add -> top

    """

  stdout = """
    First table: 3 words of 6 bits
      bit 0     field   0=add 1=store
      bits 1-3  step    1=goto 3=if(zero) 4=if(carry)
      bits 4-5  target  the row that goto and if lead to

    There's no second table, since none was found that saves bits.

    Version    Words x width  Bits
    wide       3 x 7            21
    one level  3 x 6            18
    Saved 3 of 21 bits (14.3%).

    first 0 101000
    first 1 000111
    first 2 000010

    """

  with_files([("flags.machine", flags)], () => {
    expect run_command("--tables flags.machine") == CommandResult { stdout }
  })
}

test "buses and wires take step codes in order, unless no row tests them" with scenarios {
  mixed = """
    register n 4
    bus ready 1
    wire unused 1 = n == 9
    wire small 1 = n < 3
    register done 1
    signal up: n = n + 1
    signal show: print n
    signal poll: ready = 1
    signal stop: halt
    field up show poll stop
    top:
      up -> end if done
      show -> top if small
      poll -> end if ready
      -> top
    end: stop -> end

    """

  stdout = """
    First table: 5 words of 9 bits
      bits 0-2  pinned  0=(none) 1=up 2=show 3=poll 4=stop
      bits 3-5  step    1=goto 3=if(ready) 4=if(small) 5=if(done)
      bits 6-8  target  the row that goto and if lead to

    There's no second table, since none was found that saves both chips and bits.

    Version    Words x width  Bits  Chips
    wide       5 x 10           50      2
    one level  5 x 9            45      2
    Saved 5 of 50 bits (10.0%).

    Chips to buy: 2 of 8 x 8
    first-0-0: words 0-4, bits 0-7, sum 0377
    first-0-1: words 0-4, bits 8-8, sum 07f6

    first 0 100101001
    first 1 000100010
    first 2 100011011
    first 3 000001000
    first 4 100001100

    count.program: passed
      wide    halted after 8 cycles, and printed 1 2 3
      packed  halted after 8 cycles, and printed 1 2 3

    1 of 1 program passed.

    """

  with_files([("mixed.machine", mixed), ("count.program", "expect 1 2 3\n")], () => {
    expect run_command("--tables --chip 8x8 mixed.machine count.program")
      == CommandResult { stdout }
  })
}

const sets: Str = embed "../../test/machines/sets.machine"

test "signals that are declared set by set get a field for each set" with scenarios {
  var stdout = "First table: 512 words of 49 bits\n"
  for index, letter in "abcdefghijkl".char_list() {
    bits = "bits {4 * index}-{4 * index + 3}".pad_end(10)
    codes = List.filled_by(15, at => "{at + 1}={letter}{at + 1}").join(" ")
    stdout.add("  {bits}  field   0=(none) {codes}\n")
  }

  stdout.add("""
      bit 48      step    0=next 1=goto
      no bits     target  the row that goto and if lead to

    There's no second table, since none was found that saves both chips and bits.

    Version    Words x width    Bits  Chips
    wide       512 x 181      92,672     23
    one level  512 x 49       25,088      7
    Saved 67,584 of 92,672 bits (72.9%).

    Chips to buy: 7 of 512 x 8
    first-0-0: words 0-511, bits 0-7, sum 7b8a
    first-0-1: words 0-511, bits 8-15, sum 79fb
    first-0-2: words 0-511, bits 16-23, sum 705d
    first-0-3: words 0-511, bits 24-31, sum 7b78
    first-0-4: words 0-511, bits 32-39, sum 795d
    first-0-5: words 0-511, bits 40-47, sum 7c95
    first-0-6: words 0-511, bits 48-48, sum fc01

    """)

  with_files([("sets.machine", sets)], () => {
    expect run_command("--chip 512x8 sets.machine") == CommandResult { stdout }
  })
}

const slight_saving: Str = embed "../../test/machines/slight_saving.machine"
const several_savings: Str = embed "../../test/machines/several_savings.machine"

test "a second table is found though it saves only 8 bits" with scenarios {
  stdout = """
    First table: 32 words of 14 bits
      bits 0-1    pinned   0=(none) 1=a1 2=a2 3=a3
      bit 2       pinned   0=(none) 1=b1
      bits 3-4    pinned   0=(none) 1=c1 2=c2 3=c3
      bit 5       pinned   0=(none) 1=d1
      bit 6       pinned   0=(none) 1=e1
      bit 7       pinned   0=(none) 1=f1
      bits 8-9    pinned   0=(none) 1=i1 2=i2 3=i3
      bit 10      pinned   0=(none) 1=j1
      no bits     target   the row that goto and if lead to
      bits 11-13  pointer  a word of the second table

    Second table: 6 words of 4 bits
      bits 0-1  pinned  0=(none) 1=g1 2=g2 3=g3
      bit 2     pinned  0=(none) 1=h1
      bit 3     step    0=next 1=goto

    Version     Words x width    Bits
    wide        32 x 19           608
    one level   32 x 15           480
    two levels  32 x 14 + 6 x 4   472
    Saved 136 of 608 bits (22.4%).

    """

  with_files([("m.machine", slight_saving)], () => {
    expect run_command("m.machine") == CommandResult { stdout }
  })
}

test "the best second table is found, and not just one that saves bits" with scenarios {
  stdout = """
    First table: 64 words of 13 bits
      bits 0-1    pinned   0=(none) 1=a1 2=a2 3=a3
      bit 2       pinned   0=(none) 1=d1
      bit 3       pinned   0=(none) 1=e1
      bit 4       pinned   0=(none) 1=f1
      bit 5       pinned   0=(none) 1=g1
      bits 6-7    pinned   0=(none) 1=h1 2=h2 3=h3
      bit 8       pinned   0=(none) 1=i1
      bit 9       pinned   0=(none) 1=j1
      no bits     target   the row that goto and if lead to
      bits 10-12  pointer  a word of the second table

    Second table: 8 words of 5 bits
      bit 0     pinned  0=(none) 1=b1
      bit 1     pinned  0=(none) 1=c1
      bits 2-3  pinned  0=(none) 1=k1 2=k2 3=k3
      bit 4     step    0=next 1=goto

    Version     Words x width     Bits
    wide        64 x 18          1,152
    one level   64 x 15            960
    two levels  64 x 13 + 8 x 5    872
    Saved 280 of 1,152 bits (24.3%).

    """

  with_files([("m.machine", several_savings)], () => {
    expect run_command("m.machine") == CommandResult { stdout }
  })
}
