// The command's exit codes, options and files. These tests run the real main, and other modules'
// tests do so through the helpers here. input.tests has the rules for each line of a file.
import server/scenarios { CommandResult, run_command, start_command, write_file }

pub const six_sizes = "12 300 65535\n14 260 299\n16 230 259\n18 205 229\n20 185 204\n24 1 184\n"

// By then one carton has been shipped, and another has been started.
pub const abandoned_midway = "--fruit 10 --crashes 0 --loss 82 --seed 140"

pub const abandoned_message = "grader: the shift was abandoned after 600s with no progress\n"

type Few = Int where 0 <= it <= 3

pub fn with_tool(scene: fn()) { scenarios.run(main, autostart: false, scene) }

pub fn expect_report(options: Str, expected: Str) {
  with_tool(() => {
    expect run_command(options) == CommandResult { stdout: expected }
  })
}

// Totals a crop of these weights, with `gap` rejects of 100 g between each and the next.
pub fn expect_totals(sizes: Str, weights: [Int], gap: Size, options: Str, expected: Str) {
  rejects = gap * (weights.size - 1)
  rest = "rejected: {rejects} fruit, {100 * rejects} g\nleft over: 0 fruit, 0 g\n"
  with_tool(() => {
    write_file("sizes.txt", sizes)
    write_file("crop.txt", weights.map(grams => "{grams}\n").join("100\n".repeat(gap)))
    expect run_command("--sizes sizes.txt --crop crop.txt {options} --totals")
      == CommandResult { stdout: expected + rest }
  })
}

// No options lead to a broken rule, so these two stand in for main.
fn report_a_spill() -> u8 { conclude(shift.with_a_spill()) }

fn total_a_spill() -> u8 { conclude(shift.with_a_spill(), only_totals: true) }

// Exit codes. Those for a wrong option or file are further down.

// One of the nodes stays behind for more than ten minutes, since elections keep adding to the log.
test "a shift that has done all its work exits with 0, though a node is behind" with scenarios {
  with_tool(() => {
    ended = run_command("--fruit 0 --nodes 9 --loss 75 --seed 2")
    expect ended.stdout.count("crashes") == 3 and ended.stdout.count("restarts") == 3
    expect ended.exit_code == 0 and ended.stderr == ""
  })
}

test "a shift that can't finish says so, and exits with 1" with scenarios {
  with_tool(() => {
    expect run_command("--fruit 3 --loss 100") == CommandResult {
      exit_code: 1,
      stdout: "Shipped 0 of 3 fruit in 600.00s. Cartons: 0 full, 0 short. Extra laps: 255.\n",
      stderr: "grader: the shift was abandoned after 600s with no progress\n",
    }
  })
}

// The loss is heavy enough that some shifts are abandoned, and some nodes never catch up.
test "the exit code says whether the report shows all of the work done" (
  seed: u64,
  has_fruit: Bool,
  size: Few,
  crashes: Few,
  loss: Few,
) with scenarios {
  fruit = if has_fruit { 1 } else { 0 }
  options = "--fruit {fruit} --nodes {9 - 2 * size} --crashes {crashes} --loss {80 - 5 * loss}"
  with_tool(() => {
    ended = run_command("{options} --seed {seed}")
    is_done = ended.stdout.contains("Shipped {fruit} of {fruit} fruit")
      and ended.stdout.count("crashes") == crashes
    expect ended.exit_code == if is_done { 0 } else { 1 }
    expect ended.stderr.is_empty() == is_done
  })
}

test "a shift that breaks a rule is still reported, and exits with 4" with scenarios {
  expected = """
    0.62s: node 2 leads, with 0 fruit bound for cartons (0 past the gate)

    carton 1-1: empty

    Shipped 0 of 1 fruit in 3.30s. Cartons: 0 full, 1 short. Extra laps: 0.

    """
  scenarios.run(report_a_spill, autostart: false, () => {
    expect run_command("") == CommandResult {
      exit_code: 4,
      stdout: expected,
      stderr: "grader: a rule was broken: fruit #1 was tipped into a lane with no carton\n",
    }
  })
}

test "a shift that breaks a rule is still totaled, and exits with 4" with scenarios {
  scenarios.run(total_a_spill, autostart: false, () => {
    ended = run_command("")
    expect ended.exit_code == 4
    expect ended.stdout.ends_with("rejected: 0 fruit, 0 g\nleft over: 1 fruit, 265 g\n")
  })
}

// test/lost_output.sh has the output that's lost in other ways, since a scene can't lose it.
test "a reader that closes the pipe ends it quietly, with 141" with scenarios {
  with_tool(() => {
    tool = start_command("--fruit 3", has_piped_output: true)
    tool.close_output()
    expect tool.wait_for_exit(1s) == 141 and tool.stderr() == ""
  })
}

// Options

test "an option that's out of range exits with 2" with scenarios {
  with_tool(() => {
    expect run_command("--nodes 0")
      == CommandResult { exit_code: 2, stderr: "grader: --nodes must be 1 to 255 (see --help)\n" }

    for options in ["--lanes 0", "--lanes 256", "--loss 101", "--fruit -1"] {
      expect run_command(options).exit_code == 2
    }
  })
}

test "a fill time is a whole number of seconds from 1 to 540, and --help lists it" with scenarios {
  with_tool(() => {
    for seconds in ["0", "541"] {
      expect run_command("--fill-time {seconds}") == CommandResult {
        exit_code: 2,
        stderr: "grader: --fill-time must be 1 to 540 (see --help)\n",
      }
    }

    for seconds in ["-1", "1.5", "90s", "soon", ""] {
      ended = run_command("--fill-time {seconds}")
      expect ended.exit_code == 2 and ended.stdout == "" and ended.stderr.contains("--fill-time")
    }

    expect run_command("--help").stdout.contains("--fill-time N")
  })
}

// The options come from --help, so that this covers any that's added.
test "an option that takes a value can't be given twice, even with the same value" with scenarios {
  with_tool(() => {
    options = run_command("--help").stdout.lines().filter_map(line => {
      if line.words().list() is [name, "N" | "FILE", ..] { Text(name) } else { none }
    })

    expect options.size == 11
    for option in options {
      for again in ["{option} 1", "{option}=2"] {
        expect run_command("{option} 1 --totals {again}") == CommandResult {
          exit_code: 2,
          stderr: "grader: {option} was given twice (see --help)\n",
        }
      }
    }
  })
}

test "a second crop doesn't replace the first, whether or not that exists" with scenarios {
  with_tool(() => {
    if each(false, true) { write_file("a.txt", "210\n") }
    write_file("b.txt", "260\n")
    expect run_command("--crop a.txt --crop b.txt --totals")
      == CommandResult { exit_code: 2, stderr: "grader: --crop was given twice (see --help)\n" }
  })
}

test "--totals may be given twice" with scenarios {
  with_tool(() => {
    once = run_command("--fruit 3 --totals")
    expect once.exit_code == 0 and run_command("--totals --fruit 3 --totals") == once
  })
}

// test/own_crop.sh does this with a real pipe.
test "the sizes and the crop can't have the same name" with scenarios {
  crop = each("--crop both.txt", "--crop=both.txt")
  with_tool(() => {
    write_file("both.txt", "3 200 249\n")
    expect run_command("--sizes both.txt {crop}") == CommandResult {
      exit_code: 2,
      stderr: "grader: --sizes and --crop can't name the same file (see --help)\n",
    }
  })
}

// Files

test "files that spell out the usual sizes and the drawn crop change nothing" (
  seed: u64,
  size: Few,
  faults: Few,
) with scenarios {
  fruit = u32(10 * size)
  crop = shift.Shift(Plan { fruit, seed }).machine.crop
  options = "--seed {seed} --crashes {faults} --partitions {faults} --blackouts {faults / 2}"
  with_tool(() => {
    write_file("sizes.txt", six_sizes.lines().reversed().join("\n"))
    write_file("crop.txt", crop.map(grams => "{grams}\n").join(""))
    usual = run_command("{options} --fruit {fruit}")
    expect usual.exit_code == 0
    expect run_command("{options} --crop crop.txt") == usual
    expect run_command("{options} --crop crop.txt --sizes sizes.txt") == usual
  })
}

test "a lone carriage return ends a line in both files, even a comment's" with scenarios {
  no_others = "rejected: 0 fruit, 0 g\nleft over: 0 fruit, 0 g\n"
  with_tool(() => {
    write_file("crop.txt", "# crop\r210\r260\r")
    usual_sizes = """
      size 12: 0 fruit, 0 g, 0 full, 0 short
      size 14: 1 fruit, 260 g, 0 full, 1 short
      size 16: 0 fruit, 0 g, 0 full, 0 short
      size 18: 1 fruit, 210 g, 0 full, 1 short
      size 20: 0 fruit, 0 g, 0 full, 0 short
      size 24: 0 fruit, 0 g, 0 full, 0 short

      """
    expect run_command("--crop crop.txt --totals")
      == CommandResult { stdout: usual_sizes + no_others }

    write_file("sizes.txt", "3 200 249\n# big\r2 250 299\r")
    write_file("crop.txt", "210\r260")
    own_sizes = "size 2: 1 fruit, 260 g, 0 full, 1 short\nsize 3: 1 fruit, 210 g, 0 full, 1 short\n"
    expect run_command("--sizes sizes.txt --crop crop.txt --totals")
      == CommandResult { stdout: own_sizes + no_others }
  })
}

test "a byte-order mark is skipped, and a form feed in a comment is part of it" with scenarios {
  expected = """
    size 3: 1 fruit, 210 g, 0 full, 1 short
    rejected: 0 fruit, 0 g
    left over: 0 fruit, 0 g

    """
  with_tool(() => {
    write_file("sizes.txt", "\u{feff}3 200 249\n")
    write_file("crop.txt", "\u{feff}# page\u{c}220\n  # 230\n210\n")
    expect run_command("--totals --sizes sizes.txt --crop crop.txt --totals")
      == CommandResult { stdout: expected }
  })
}

test "a message's line number counts each kind of line end" with scenarios {
  with_tool(() => {
    write_file("crop.txt", "# crop\r210\r\n\r2x0\n")
    expect run_command("--crop crop.txt") == CommandResult {
      exit_code: 2,
      stderr: "grader: \"crop.txt\": line 4: expected a weight from 1 to 65535\n",
    }
  })
}

test "a wrong sizes file exits with 2, and names its first wrong line" with scenarios {
  with_tool(() => {
    write_file("sizes.txt", "48 213 269\n# the small ones\n70 135 176\n60 177 213\n84 x 134\n")
    expect run_command("--sizes sizes.txt") == CommandResult {
      exit_code: 2,
      stderr: "grader: \"sizes.txt\": line 4: the weights overlap those of size 48\n",
    }

    write_file("sizes.txt", "# none yet\n")
    expect run_command("--sizes sizes.txt")
      == CommandResult { exit_code: 2, stderr: "grader: \"sizes.txt\": there are no sizes\n" }
    expect run_command("--sizes lost.txt")
      == CommandResult { exit_code: 2, stderr: "grader: \"lost.txt\": no such file or folder\n" }
  })
}

test "a wrong crop file exits with 2, and so does --fruit beside a good one" with scenarios {
  with_tool(() => {
    write_file("crop.txt", "240\n\n0\n")
    expect run_command("--crop crop.txt") == CommandResult {
      exit_code: 2,
      stderr: "grader: \"crop.txt\": line 3: expected a weight from 1 to 65535\n",
    }

    write_file("crop.txt", "240\n250\n")
    expect run_command("--crop crop.txt --fruit {each(0, 2, 300)}") == CommandResult {
      exit_code: 2,
      stderr: "grader: --crop and --fruit can't be used together (see --help)\n",
    }
  })
}

test "if both files are wrong, the message is about the sizes" with scenarios {
  with_tool(() => {
    write_file("sizes.txt", "3 200 249\n2 299 250\n")
    write_file("crop.txt", "heavy\n")
    expect run_command("--crop crop.txt --sizes sizes.txt") == CommandResult {
      exit_code: 2,
      stderr: "grader: \"sizes.txt\": line 2: the lightest weight exceeds the heaviest\n",
    }
  })
}
