// Bad files and bad options, which end the command with 2 before it prints anything.
import server/scenarios { CommandResult, run_command }
import ../main { with_files }
import ./counters {
  counts_to_four, jumping_counter, looping_counter, prints_one_twice, stepping_counter,
}

test "a bad file ends it with 2, and says where the mistake is" with scenarios {
  files: [(Str, Str)] = [
    ("counter", stepping_counter),
    ("broken", "signal a\n\nb -> x"),
    ("good", prints_one_twice),
    ("typo", "inc\nuot"),
  ]

  with_files(files, () => {
    expect run_command("broken") == CommandResult {
      exit_code: 2,
      stderr: "micropack: broken:3: no signal above is named 'b'\n",
    }

    expect run_command("counter good typo") == CommandResult {
      exit_code: 2,
      stderr: "micropack: typo:2: 'uot' isn't an instruction or a label\n",
    }

    expect run_command("counter --max-cycles 0").exit_code == 2
    expect run_command("x")
      == CommandResult { exit_code: 2, stderr: "micropack: x: no such file or folder\n" }
    expect run_command("--help").stdout.contains("usage")
  })
}

test "a row that drives a bus twice is a mistake" with scenarios {
  twice = "bus data 8\nsignal one: data = 1\nsignal two: data = 2\ntop: one\none two -> top\n"
  with_files([("twice.machine", twice)], () => {
    expect run_command("twice.machine") == CommandResult {
      exit_code: 2,
      stderr: "micropack: twice.machine:5: data is set twice in one cycle, by one and two\n",
    }
  })
}

test "a mistake about a pinned field ends it with 2, before anything is printed" with scenarios {
  (text, mistake) = each(
    (
      "signal tick\nfield tick tock\nsignal tock\ntop: tick\ntock -> top\n",
      "2: no signal above is named 'tock'",
    ),
    (
      "signal tick\nsignal tock\nfield tick tock\nfield tock\ntop: tick\ntock -> top\n",
      "4: 'tock' is already pinned",
    ),
    (
      "signal tick\nsignal field\ntop: tick -> top\n",
      "2: 'field' is a keyword, so it can't be a name",
    ),
    (
      "signal tick\nsignal tock\nfield tick tock\ntop: tick\ntick tock -> top\n",
      "5: tick and tock can't both be on, since line 3 pins them to one field",
    ),
    (
      "signal tick\nsignal tock\ntop: tick\ntick tock -> top\nfield tick tock\n",
      "4: tick and tock can't both be on, since line 5 pins them to one field",
    ),
  )

  with_files([("bad.machine", text)], () => {
    expect run_command("bad.machine")
      == CommandResult { exit_code: 2, stderr: "micropack: bad.machine:{mistake}\n" }
  })
}

test "a program whose lines end in CR alone isn't taken for one long comment" with scenarios {
  files: [(Str, Str)] = [
    ("counter", stepping_counter),
    ("returns", "# Prints 0, so it should fail.\rexpect 1\rout end\r"),
  ]

  with_files(files, () => {
    expect run_command("counter returns") == CommandResult {
      exit_code: 2,
      stderr: "micropack: returns:1: a line has to end with LF or CR LF\n",
    }
  })
}

test "a CR inside a comment can't hide an expect line" with scenarios {
  hidden = "tick end\n# It prints 0.\rexpect 1\n"
  with_files([("jumper.machine", jumping_counter), ("hidden.program", hidden)], () => {
    expect run_command("jumper.machine hidden.program") == CommandResult {
      exit_code: 2,
      stderr: "micropack: hidden.program:2: a line has to end with LF or CR LF\n",
    }
  })
}

test "an empty program is a mistake, so nothing is printed and no image is written" with scenarios {
  message = "1: the program has no word and no expect line\n"
  files: [(Str, Str)] = [
    ("counter.machine", looping_counter),
    ("good.program", counts_to_four),
    ("empty.program", ""),
    ("draft.program", "# To be written.\n\nstart:\n"),
  ]

  with_files(files, () => {
    expect run_command("--chip 8x4 --images out counter.machine good.program empty.program")
      == CommandResult { exit_code: 2, stderr: "micropack: empty.program:{message}" }
    expect scenarios.read_file_bytes("out/first-0-0.bin") is none

    expect run_command("counter.machine draft.program")
      == CommandResult { exit_code: 2, stderr: "micropack: draft.program:{message}" }
  })
}

test "a chip that can't be bought is a bad option" with scenarios {
  with_files([("counter", stepping_counter)], () => {
    for chip in ["100x8", "1x8", "8x33", "8"] {
      ran = run_command("counter --chip {chip}")
      expect ran.exit_code == 2 and ran.stdout == "" and ran.stderr.contains("--chip")
    }
  })
}

test "--images needs --chip, and a folder" with scenarios {
  files: [(Str, Str)] = [
    ("counter", stepping_counter),
    ("jumper.machine", jumping_counter),
    ("good", prints_one_twice),
  ]

  with_files(files, () => {
    expect run_command(each("counter --images out", "--images out jumper.machine"))
      == CommandResult { exit_code: 2, stderr: "micropack: --images needs --chip (see --help)\n" }
    expect run_command("counter --chip 8x4 --images good") == CommandResult {
      exit_code: 2,
      stderr: "micropack: --images needs a new or empty folder: good: it isn't a folder\n",
    }
  })
}
