// The report, as the command prints it. simulation/timeline.tests has which takeovers it shows.
import server/scenarios { CommandResult, run_command, write_file }
import ./main { abandoned_message, abandoned_midway, six_sizes, with_tool }

test "it prints the takeovers, and every carton's contents" with scenarios {
  expected = """
    0.56s: node 3 leads, with 0 fruit bound for cartons (0 past the gate)
    2.20s: node 3 crashes
    2.89s: node 2 leads, with 2 fruit bound for cartons (0 past the gate)
    7.82s: node 3 restarts

    carton 2-1: size 16, 1 fruit, 236 g
      #2:236g
    carton 3-1: size 14, 1 fruit, 265 g
      #1:265g
    carton 8-1: size 18, 1 fruit, 222 g
      #3:222g

    Shipped 3 of 3 fruit in 29.05s. Cartons: 0 full, 3 short. Extra laps: 1.

    """
  with_tool(() => {
    expect run_command("--fruit 3 --crashes 1") == CommandResult { stdout: expected }

    write_file("sizes.txt", six_sizes)
    write_file("crop.txt", "265\n236\n222\n")
    expect run_command("--sizes sizes.txt --crop crop.txt --crashes 1")
      == CommandResult { stdout: expected }
  })
}

test "rejects are listed after the cartons, and counted in the summary" with scenarios {
  with_tool(() => {
    write_file("sizes.txt", "1 230 259\n")
    ended = run_command("--fruit 3 --crashes 0 --loss 0 --sizes sizes.txt")
    expected = """
      0.56s: node 3 leads, with 0 fruit bound for cartons (0 past the gate)

      carton 3-1: size 1, 1 fruit, 236 g
        #2:236g
      rejected: 2 fruit, 487 g
        #1:265g #3:222g

      Shipped 1 of 3 fruit in 6.50s. Cartons: 1 full, 0 short. Extra laps: 0. Rejected: 2.

      """
    expect ended == CommandResult { stdout: expected }
  })
}

test "a report has its own sizes, crop and rejects, through a crash and a fill time"
    with scenarios {
  expected = """
    0.50s: node 1 leads, with 0 fruit bound for cartons (0 past the gate)
    2.30s: node 1 crashes
    2.82s: node 3 leads, with 2 fruit bound for cartons (0 past the gate)
    6.05s: node 1 restarts

    carton 5-1: size 3, 3 fruit, 660 g
      #2:210g #5:220g #7:230g
    carton 6-1: size 2, 2 fruit, 530 g
      #1:260g #4:270g
    carton 7-1: size 2, 1 fruit, 280 g
      #6:280g
    rejected: 2 fruit, 251 g
      #3:120g #8:131g

    Shipped 6 of 8 fruit in 73.05s. Cartons: 2 full, 1 short. Extra laps: 4. Rejected: 2.

    """
  with_tool(() => {
    write_file("sizes.txt", "3 200 249\n2 250 299\n")
    write_file("crop.txt", "260\n210\n120\n270\n220\n280\n230\n131\n")
    expect run_command("--sizes sizes.txt --crop crop.txt --crashes 1 --fill-time 60")
      == CommandResult { stdout: expected }
  })
}

test "an abandoned shift's report shows a carton that's still in its lane" with scenarios {
  expected = """
    57.36s: node 1 leads, with 3 fruit bound for cartons (3 past the gate)
    81.68s: node 3 leads, with 3 fruit bound for cartons (3 past the gate)
    83.48s: node 1 leads, with 4 fruit bound for cartons (4 past the gate)
    124.02s: node 3 leads, with 4 fruit bound for cartons (4 past the gate)
    134.08s: node 2 leads, with 4 fruit bound for cartons (4 past the gate)
    138.21s: node 3 leads, with 4 fruit bound for cartons (4 past the gate)
    151.72s: node 3 leads, with 4 fruit bound for cartons (4 past the gate)
    257.34s: node 3 leads, with 4 fruit bound for cartons (4 past the gate)
    262.24s: node 2 leads, with 4 fruit bound for cartons (4 past the gate)
    283.05s: node 3 leads, with 4 fruit bound for cartons (4 past the gate)
    331.39s: node 2 leads, with 5 fruit bound for cartons (5 past the gate)
    344.98s: node 2 leads, with 6 fruit bound for cartons (6 past the gate)
    350.52s: node 1 leads, with 6 fruit bound for cartons (6 past the gate)
    360.04s: node 3 leads, with 6 fruit bound for cartons (6 past the gate)
    368.31s: node 1 leads, with 7 fruit bound for cartons (6 past the gate)
    380.38s: node 2 leads, with 7 fruit bound for cartons (7 past the gate)
    448.80s: node 3 leads, with 9 fruit bound for cartons (9 past the gate)
    471.27s: node 3 leads, with 9 fruit bound for cartons (9 past the gate)
    475.81s: node 2 leads, with 9 fruit bound for cartons (9 past the gate)
    479.37s: node 2 leads, with 9 fruit bound for cartons (9 past the gate)
    520.39s: node 3 leads, with 8 fruit bound for cartons (8 past the gate)
    537.14s: node 3 leads, with 8 fruit bound for cartons (8 past the gate)
    543.20s: node 1 leads, with 8 fruit bound for cartons (8 past the gate)
    640.01s: node 3 leads, with 8 fruit bound for cartons (8 past the gate)
    643.06s: node 1 leads, with 8 fruit bound for cartons (8 past the gate)
    646.21s: node 1 leads, with 8 fruit bound for cartons (8 past the gate)
    651.80s: node 1 leads, with 8 fruit bound for cartons (8 past the gate)
    654.08s: node 3 leads, with 8 fruit bound for cartons (8 past the gate)
    667.68s: node 3 leads, with 8 fruit bound for cartons (8 past the gate)
    668.97s: node 3 leads, with 8 fruit bound for cartons (8 past the gate)
    679.07s: node 3 leads, with 8 fruit bound for cartons (8 past the gate)
    684.56s: node 1 leads, with 8 fruit bound for cartons (7 past the gate)
    690.57s: node 1 leads, with 8 fruit bound for cartons (8 past the gate)
    698.62s: node 3 leads, with 8 fruit bound for cartons (7 past the gate)
    749.03s: node 2 leads, with 8 fruit bound for cartons (8 past the gate)
    765.55s: node 3 leads, with 8 fruit bound for cartons (8 past the gate)
    775.16s: node 3 leads, with 8 fruit bound for cartons (8 past the gate)
    779.62s: node 2 leads, with 8 fruit bound for cartons (8 past the gate)
    907.91s: node 2 leads, with 8 fruit bound for cartons (8 past the gate)
    941.56s: node 2 leads, with 8 fruit bound for cartons (8 past the gate)
    980.54s: node 1 leads, with 8 fruit bound for cartons (8 past the gate)
    996.39s: node 1 leads, with 8 fruit bound for cartons (8 past the gate)
    1065.75s: node 3 leads, with 8 fruit bound for cartons (8 past the gate)
    1187.82s: node 3 leads, with 8 fruit bound for cartons (8 past the gate)
    1201.51s: node 1 leads, with 8 fruit bound for cartons (7 past the gate)
    1243.97s: node 1 leads, with 8 fruit bound for cartons (8 past the gate)
    1268.29s: node 3 leads, with 8 fruit bound for cartons (8 past the gate)
    1273.36s: node 1 leads, with 8 fruit bound for cartons (8 past the gate)
    1290.54s: node 1 leads, with 8 fruit bound for cartons (8 past the gate)
    1299.59s: node 1 leads, with 8 fruit bound for cartons (8 past the gate)
    1309.15s: node 2 leads, with 8 fruit bound for cartons (8 past the gate)
    1310.08s: node 3 leads, with 8 fruit bound for cartons (8 past the gate)
    1314.19s: node 3 leads, with 8 fruit bound for cartons (8 past the gate)
    1315.09s: node 1 leads, with 8 fruit bound for cartons (8 past the gate)
    1349.77s: node 3 leads, with 8 fruit bound for cartons (8 past the gate)
    1402.94s: node 1 leads, with 8 fruit bound for cartons (8 past the gate)
    1441.42s: node 3 leads, with 8 fruit bound for cartons (8 past the gate)
    1484.17s: node 1 leads, with 8 fruit bound for cartons (8 past the gate)
    1487.53s: node 2 leads, with 8 fruit bound for cartons (8 past the gate)
    1553.43s: node 1 leads, with 8 fruit bound for cartons (8 past the gate)

    carton 6-1: size 18, 1 fruit, 219 g
      #10:219g
    still in its lane: carton 1-1: size 24, 1 fruit, 164 g
      #7:164g

    Shipped 1 of 10 fruit in 1557.10s. Cartons: 0 full, 1 short. Extra laps: 1910.

    """
  with_tool(() => {
    expect run_command(abandoned_midway)
      == CommandResult { exit_code: 1, stdout: expected, stderr: abandoned_message }
  })
}
