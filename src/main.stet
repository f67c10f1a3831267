// micropack MACHINE [PROGRAM...]
//
// Packs a machine's microcode, prints the layout and the bits saved, and runs each test program on
// both versions.
import cli
import io
import printf
import system
import ./chips { Chip }
import ./images
import ./machine { Machine }
import ./packing
import ./program { Program }
import ./report
import ./source { Mistake }
import ./store { Store }
import ./trial

const max_chip_count = 1000

type CycleLimit = Int where it > 0

// Packs a machine's microcode into a smaller control store, and runs test programs on both.
data Options {
  machine: cli.File,
  programs: List<cli.File>,
  tables: Bool,  // also print every word of the packed tables
  max_cycles: CycleLimit = 10_000_000,  // fail a program that hasn't halted after N cycles
  chip: Chip?,  // pack for chips of this size, such as 256x8, and list them
  images: cli.File?,  // write each chip's image to this folder, which is new or empty
} where images is none or chip is not none, "--images needs --chip"

Options is cli.Cli {
  machine as "MACHINE", programs as "PROGRAM", chip as "--chip WORDSxBITS", images as "--images DIR"
}

type Failure = bad_input(Text) | write_failed(Text)

fn load<T: Owned>(file: cli.File, parse: fn(Str) -> T fails Mistake) -> T {
  text = io.read_text(file.path()) catch e { fail Failure.bad_input(e.unquoted()) }
  parse(text) catch e {
    fail Failure.bad_input("{file.text()}:{e.line}: {e.message}")
  }
}

fn print(text: Str) {
  io.with_stdout(add => add(text)) catch e {
    fail Failure.write_failed("the output is incomplete: {e.text()}")
  }
}

// Packs for the chip if there is one, and refuses a store that needs too many.
fn pack(loaded: Machine, chip: Chip?) -> Store {
  kind = chip else return packing.pack(loaded.microcode)
  packed = packing.pack_for(loaded.microcode, kind)
  check_chip_count(packed.chip_count(kind), kind)
  packed
}

fn check_chip_count(count: Size, chip: Chip) {
  if count > max_chip_count {
    needed = "the packed store needs {count.with_commas()} chips of {chip}"
    fail Failure.bad_input("{needed}, and the limit is {max_chip_count.with_commas()}")
  }
}

// Returns true if every program passed.
fn test_programs(loaded: Machine, packed: Store, programs: [Program], options: Options) -> Bool {
  require programs.size == options.programs.size
  proved require packed.stands_for(loaded.microcode)
  claim if succeeds { trial.run.calls.size == programs.size }
  claim if succeeds {
    result == every trial.run(_) returned outcome { outcome.verdict() == :passed }
  }

  var passed_count = 0
  for index, assembled in programs {
    outcome = trial.run(loaded, packed, assembled, options.max_cycles)
    if outcome.verdict() is :passed { passed_count += 1 }
    print("\n{outcome.report(printf.replace_control_chars(options.programs[index].text()))}")
  }

  if not programs.is_empty() {
    print("\n{passed_count} of {programs.size.with_noun("program", "programs")} passed.\n")
  }

  passed_count == programs.size
}

// The folder that the images should go to, and the chip that they're for.
type ImageRequest { folder: cli.File, chip: Chip }

fn Options.image_request(self) -> ImageRequest? {
  ImageRequest { folder: try @images, chip: try @chip }
}

fn ImageRequest.check_folder(self) {
  images.check_folder(@folder.path()) catch e {
    fail Failure.bad_input("--images needs a new or empty folder: {e.unquoted()}")
  }
}

fn ImageRequest.write(self, packed: Store) {
  count = images.write(@folder.path(), packed, @chip) catch e {
    fail Failure.write_failed(match e {
      io.Error(cause) => "no images were written: {cause.unquoted()}"
      images.LeftBehind(left) => "the images are incomplete: {left.cause.unquoted()}, "
        + "and some couldn't be removed: {left.removal.unquoted()}"
    })
  }

  name = printf.replace_control_chars(@folder.text())
  print("\nWrote {count.with_noun("image", "images")} to {name}.\n")
}

// Returns true if every program passed.
fn run(options: Options) -> Bool {
  claim before load(_, _) { print never called }
  claim before images.check_folder(_) { print never called }
  claim before check_chip_count(_, _) { print never called }
  claim before report.chip_list(listed, kind) { listed.chip_count(kind) <= 1000 }

  // No image is written until every program has passed, and nothing else changes a file.
  claim before images.write(_, _, _) {
    images.check_folder returned _
      and trial.run.calls.size == options.programs.size
      and every trial.run(_) returned outcome { outcome.verdict() == :passed }
  }

  claim never uses files except [files.read, images.write]
  claim if succeeds { trial.run.calls.size == options.programs.size }
  claim if succeeds {
    result == every trial.run(_) returned outcome { outcome.verdict() == :passed }
  }

  loaded = load(options.machine, machine.parse)
  programs = options.programs.map(file => load(file, text => program.assemble(text, loaded)))
  image_request = options.image_request()
  if image_request is some(request) { request.check_folder() }

  packed = pack(loaded, options.chip)
  print(report.summary(loaded, packed, options.chip))
  if options.tables { print("\n{report.contents(packed)}") }

  all_passed = test_programs(loaded, packed, programs, options)
  if image_request is some(request) {
    if all_passed { request.write(packed) } else { print("\nNo images were written.\n") }
  }

  all_passed
}

fn report_error(exit_code: u8, message: Str) -> u8 {
  io.report(exit_code, "micropack: {system.unquoted_line(message)}")
}

// Returns the exit code.
fn run_command_line() -> u8 {
  // We print the help ourselves, so that losing it exits with 3, like any other output. If `cli`
  // printed it and that failed, the exit code would be that of a crash.
  options = cli.read<Options>("micropack", prints_help: false) catch e {
    if e.reason is not :help { return cli.report(e) }
    print(e.help.map(line => "{line.unquoted()}\n").join(""))
    return 0
  }

  if run(options) { 0 } else { 1 }
}

fn main() -> u8 {
  // All output goes through `print`, which reports it if it's lost. cli could print to the console,
  // but never does.
  claim never uses Console except [print, cli.read, cli.report]
  claim Console.line never called and Console.print never called

  run_command_line() catch failure {
    match failure {
      :bad_input(message) => report_error(2, message)
      :write_failed(message) => report_error(3, message)
    }
  }
}
