// grader [OPTIONS]
//
// Simulates a shift, and prints every carton's contents.
import cli
import io
import system
import ./report
import ./simulation/shift

fn main() -> u8 {
  plan = cli.read<shift.Plan>("grader") catch e { return cli.report(e) }
  conclude(shift.run(plan))
}

// Prints the report, and returns the exit code.
fn conclude(ended: shift.Shift) -> u8 {
  io.with_stdout(add => add(report.describe(ended))) catch e {
    return io.report(3, "grader: the output is incomplete: {e}")
  }

  if ended.violations.first() is some(violation) {
    return io.report(4, "grader: a rule was broken: {system.unquoted_line("{violation}")}")
  }

  if not ended.is_complete() {
    return io.report(1, "grader: the shift was abandoned after {shift.patience} with no progress")
  }

  0
}
