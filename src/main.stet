// The command: it reads the files, and prints the result or what went wrong.
import cli
import io
import system
import ./catalog
import ./study { Invalid }

// Chooses rubber mounts for a van's instruments, and prints a speed card for each of its routes.
data Options {
  study: cli.File,    // the van, its instruments and its routes, in JSON
  catalog: cli.File,  // the mounts to choose from, in CSV
}

Options is cli.Cli { study as "STUDY", catalog as "CATALOG" }

// Why a run printed no cards.
data Failure { exit_code: u8, message: Text }

fn bad_input(message: Str) -> Failure { Failure { exit_code: 2, message } }

fn load<T: Owned>(file: cli.File, parse: fn([u8]) -> T fails Invalid) -> T {
  source = io.read(file.path()) catch e { fail bad_input("{e}") }
  parse(source) catch e { fail bad_input("{file}: {e.message}") }
}

fn run(options: Options) {
  entered = load(options.study, study.parse)
  mounts = load(options.catalog, catalog.parse)
  Console.print("{entered.instruments.size} instruments, {mounts.size} mounts")
}

fn main() -> u8 {
  options = cli.read<Options>("clinic-van") catch e { return cli.report(e) }
  run(options) catch failure {
    return io.report(failure.exit_code, "clinic-van: {system.unquoted_line(failure.message)}")
  }

  0
}
