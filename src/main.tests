// The tests here and in command/ run the real main on a simulated computer. Those here are about
// closed output and damaged files, and command/ has a file for each other subject.
import server/scenarios { run_command, start_command }
import ./command/counters { stepping_counter }

// Runs the scene on a computer that has the command, and just these files.
pub fn with_files(files: [(Str, Str)], scene: fn()) {
  scenarios.run(main, autostart: false, files: files.map(file => (file.0, file.1.bytes)), scene)
}

test "a reader that goes away ends the tool with 141" with scenarios {
  command = each("counter", "--help")
  with_files([("counter", stepping_counter)], () => {
    process = start_command(command)
    process.close_output()
    expect process.wait_for_exit(1m) == 141
  })
}

const every_feature = """
  memory 8 4
  register pc 3
  register n 4
  bus opcode 2
  wire low 1 = n < 3
  signal fetch : opcode = memory [ pc ] , pc = pc + 1
  signal up : n = n + 1 , memory [ n ] = n << 1
  signal show : print n , halt
  field show up
  dispatch opcode else top
  top : fetch -> dispatch
  instruction inc 1 : up -> top if low
  001 -> top
  ===
  again : inc inc again 0x1
  expect 4
  """

// Each change puts one of the text's words, or nothing, in place of another. The result has to be
// refused, or else do the same on both versions.
test "damaged files never crash it" (changes: [(u8, u8?); 2]) {
  var words = every_feature.replace("\n", " \n ").split(' ').map(word => Text(word))
  for (at, from) in changes {
    words[at % words.size] = if from is some(index) { words[index % words.size] } else { "" }
  }

  (machine_text, program_text) = words.join(" ").cut_text("===")
  loaded = machine.parse(machine_text) catch Mistake(_) { return }
  packed = packing.pack(loaded.microcode)
  expect report.sizes(loaded, packed).contains("Saved") and report.layout(loaded, packed) != ""

  assembled = program.assemble(program_text else "", loaded) catch Mistake(_) { return }
  expect trial.run(loaded, packed, assembled, 100).verdict() != :differs
}

test "the files that get damaged start out sound" {
  (machine_text, program_text) = every_feature.cut_text("===")
  loaded = machine.parse(machine_text)
  assembled = program.assemble(program_text else "", loaded)
  expect trial.run(loaded, packing.pack(loaded.microcode), assembled, 100).verdict() == :passed
}

// A thorough run damages these files' bytes and the arguments, and fails if the command panics.
test "the command takes files that have every part of both formats" with scenarios {
  (machine_text, program_text) = every_feature.cut_text("===")
  files: [(Str, Str)] = [
    ("machine", "\u{feff}# é\r\n{machine_text}"),
    ("program", "{program_text else ""} # 0b1\n"),
  ]
  with_files(files, () => {
    ran = run_command("machine program --tables --max-cycles 100")
    expect ran.exit_code == 0 and ran.stdout.ends_with("1 of 1 program passed.\n")

    burned = run_command("machine program --max-cycles 100 --chip 4x8 --images out")
    expect burned.exit_code == 0 and burned.stdout.ends_with("Wrote 2 images to out.\n")
  })
}
