// These tests run the real main.
import server/scenarios { CommandResult, run_command }

fn with_tool(scene: fn()) { scenarios.run(main, autostart: false, scene) }

test "it prints the takeovers, and every carton's contents" with scenarios {
  expected = """
    0.56s: node 3 leads, with 0 fruit bound for cartons (0 past the gate)
    2.20s: node 3 crashes
    2.89s: node 2 leads, with 2 fruit bound for cartons (0 past the gate)
    7.82s: node 3 restarts

    carton 2-1: size 16, 1 fruit, 236 g
      #2:236g
    carton 3-1: size 14, 1 fruit, 265 g
      #1:265g
    carton 8-1: size 18, 1 fruit, 222 g
      #3:222g

    Shipped 3 of 3 fruit in 29.05s. Cartons: 0 full, 3 short. Extra laps: 1.

    """
  with_tool(() => {
    expect run_command("--fruit 3 --crashes 1") == CommandResult { stdout: expected }
  })
}

test "a shift that can't finish says so, and exits with 1" with scenarios {
  with_tool(() => {
    expect run_command("--fruit 3 --loss 100") == CommandResult {
      exit_code: 1,
      stdout: "Shipped 0 of 3 fruit in 600.00s. Cartons: 0 full, 0 short. Extra laps: 255.\n",
      stderr: "grader: the shift was abandoned after 600s with no progress\n",
    }
  })
}

test "an option that's out of range exits with 2" with scenarios {
  with_tool(() => {
    expect run_command("--nodes 0")
      == CommandResult { exit_code: 2, stderr: "grader: --nodes must be 1 to 255 (see --help)\n" }

    for options in ["--lanes 0", "--lanes 256", "--loss 101", "--fruit -1"] {
      expect run_command(options).exit_code == 2
    }
  })
}
