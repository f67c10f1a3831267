// micropack MACHINE
//
// Packs a machine's microcode, and prints the layout and the bits saved.
import cli
import io
import system
import ./machine
import ./report
import ./source { Mistake }
import ./store

// Packs a machine's microcode into a smaller control store.
data Options {
  machine: cli.File,
  tables: Bool,  // also print every word of the packed tables
}

Options is cli.Cli { machine as "MACHINE" }

type Failure = bad_input(Text) | write_failed(Text)

fn load<T: Owned>(file: cli.File, parse: fn(Str) -> T fails Mistake) -> T {
  text = io.read_text(file.path()) catch e { fail Failure.bad_input(e.unquoted()) }
  parse(text) catch e {
    fail Failure.bad_input("{file.text()}:{e.line}: {e.message}")
  }
}

fn print(text: Str) {
  io.with_stdout(add => add(text)) catch e {
    fail Failure.write_failed("the output is incomplete: {e.text()}")
  }
}

fn run(options: Options) {
  loaded = load(options.machine, machine.parse)
  packed = store.pack(loaded.microcode)
  print("{report.layout(loaded, packed)}\n{report.sizes(loaded, packed)}")
  if options.tables { print("\n{report.contents(packed)}") }
}

fn report_error(exit_code: u8, message: Str) -> u8 {
  io.report(exit_code, "micropack: {system.unquoted_line(message)}")
}

fn main() -> u8 {
  options = cli.read<Options>("micropack") catch e { return cli.report(e) }
  run(options) catch failure {
    return match failure {
      :bad_input(message) => report_error(2, message)
      :write_failed(message) => report_error(3, message)
    }
  }

  0
}
