// grader [OPTIONS]
//
// Simulates a shift, and prints every carton's contents.
import cli
import io
import system
import ./input { Mistake }
import ./report
import ./simulation/plan { Plan }
import ./simulation/shift
import ./sizes { standard }

// Simulates a shift of an avocado grader, and prints every carton's contents.
data Options {
  plan: Plan,
  sizes: cli.File?,  // your own sizes, one to a line: count, lightest and heaviest grams
  crop: cli.File?,   // your own crop, in place of --fruit: a weight in grams on each line
  totals: Bool,      // print each size's totals in place of the report
}
  where crop is none or plan.fruit is none, "--crop and --fruit can't be used together",
    crop is none or crop?.text() != sizes?.text(), "--sizes and --crop can't name the same file"

Options is cli.Cli { sizes as "--sizes FILE", crop as "--crop FILE" }

type BadFile { message: LogLine }

fn main() -> u8 {
  options = cli.read<Options>("grader", reject_repeats: true) catch e { return cli.report(e) }
  (sizes, crop) = (
    load(options.sizes?.path(), input.parse_sizes) else standard,
    load(options.crop?.path(), input.parse_crop),
  ) catch e {
    return io.report(2, "grader: {e.message}")
  }

  conclude(shift.run(options.plan, sizes, crop), options.totals)
}

// Reads a file, if the options name one.
fn load<T: Owned>(file: Path?, parse: fn([u8]) -> T fails Mistake) -> T? {
  path = try file
  contents = io.read(path) catch e { fail BadFile { message: "{e}" } }
  parse(contents) catch mistake {
    fail BadFile { message: "{path}: {system.unquoted_line("{mistake}")}" }
  }
}

// Prints the report, and returns the exit code.
fn conclude(ended: shift.Shift, only_totals: Bool = false) -> u8 {
  output = if only_totals { report.describe_totals(ended) } else { report.describe(ended) }
  io.with_stdout(add => add(output)) catch e {
    return io.report(3, "grader: the output is incomplete: {e}")
  }

  if ended.violations.first() is some(violation) {
    return io.report(4, "grader: a rule was broken: {system.unquoted_line("{violation}")}")
  }

  if not ended.is_complete() {
    return io.report(1, "grader: the shift was abandoned after {shift.patience} with no progress")
  }

  0
}
