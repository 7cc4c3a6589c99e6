// The command: it reads the files, and prints the result or what went wrong.
import cli
import io
import ./catalog { Catalog }
import ./obstacles
import ./plan
import ./report
import ./study { Invalid, Study }
import ./timestep { Micros, TooCoarse }

// Chooses rubber mounts for a van's instruments, and prints a speed card for each of its routes.
data Options {
  study: cli.File,    // the van, its instruments and its routes, in JSON
  catalog: cli.File,  // the mounts to choose from, in CSV
  step_us: Micros?,   // the time step in microseconds (default: the longest that's allowed)
}

Options is cli.Cli {
  study as "STUDY", catalog as "CATALOG", step_us as "--step-us N"
}

// Why a run printed no cards.
data Failure { exit_code: u8, message: Text }

fn bad_input(message: Str) -> Failure { Failure { exit_code: 2, message } }

fn load<T: Owned>(file: cli.File, parse: fn([u8]) -> T fails Invalid) -> T {
  source = io.read(file.path()) catch e { fail bad_input("{e}") }
  parse(source) catch e { fail bad_input("{file}: {e.message}") }
}

fn run(options: Options) {
  // **What's printed is the plan that was made for the two files, at the step that was allowed.**
  claim if succeeds {
    any plan.make(entered, mounts, step, most) returned chosen {
      last load<Study>(_, _) returned loaded_study
        and identical(loaded_study, entered)
        and last load<Catalog>(_, _) returned loaded_mounts
        and identical(loaded_mounts[..], mounts)
        and step == (options.step_us else step)
        and most == 1000
        and io.printed() == report.plan_text(entered, chosen, step).bytes
    }
  }

  claim before io.write_stdout(_) { plan.make returned _ }

  entered = load(options.study, study.parse)
  mounts = load(options.catalog, catalog.parse)
  step = timestep.choose(entered, mounts, options.step_us) catch e { fail bad_input(too_coarse(e)) }
  chosen = plan.make(entered, mounts, step) catch e {
    reasons = obstacles.explain(entered, mounts, step, e).join("\n")
    fail Failure { exit_code: 1, message: "found no safe plan.\n{reasons}" }
  }

  io.write_stdout(report.plan_text(entered, chosen, step)) catch e {
    fail Failure { exit_code: 3, message: "the output is incomplete: {e}" }
  }
}

fn too_coarse(coarse: TooCoarse) -> Text {
  TooCoarse { step, limit } = coarse
  advice = if limit.micros > 0 { "Use {limit.micros} or less" } else { "No step is fine enough" }
  "a time step of {step.with_noun("microsecond", "microseconds")} is too coarse for {limit.cause}. {advice}."
}

fn main() -> u8 {
  options = cli.read<Options>("clinic-van") catch e { return cli.report(e) }
  run(options) catch failure {
    io.print_error("clinic-van: {failure.message}")
    return failure.exit_code
  }

  0
}
