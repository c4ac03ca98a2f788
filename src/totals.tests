import server/scenarios { CommandResult, run_command, write_file }
import ./input { parse_sizes }
import ./main { abandoned_message, abandoned_midway, expect_report, with_tool }
import ./simulation/plan { Plan }
import ./simulation/shift { Few, Shift, look_every }

// A complete shift

test "the totals have a line for each size, by rising count" with scenarios {
  expected = """
    size 12: 41 fruit, 13048 g, 3 full, 1 short
    size 14: 73 fruit, 20141 g, 5 full, 1 short
    size 16: 73 fruit, 17743 g, 4 full, 1 short
    size 18: 50 fruit, 10880 g, 2 full, 1 short
    size 20: 25 fruit, 4862 g, 1 full, 1 short
    size 24: 38 fruit, 6214 g, 1 full, 1 short
    rejected: 0 fruit, 0 g
    left over: 0 fruit, 0 g

    """
  expect_report("--seed 157 --totals", expected)
}

test "the totals follow the sizes' edges and gaps, and show a size with no fruit" with scenarios {
  expected = """
    size 2: 3 fruit, 950 g, 1 full, 1 short
    size 4: 5 fruit, 1124 g, 1 full, 1 short
    size 48: 2 fruit, 339 g, 0 full, 1 short
    size 60: 0 fruit, 0 g, 0 full, 0 short
    rejected: 6 fruit, 66475 g
    left over: 0 fruit, 0 g

    """
  with_tool(() => {
    write_file(
      "sizes.txt",
      "# count, lightest, heaviest\r\n4 200 249\r\n\r\n  48\t150  189 \r\n2 250 400\r\n60 500 500",
    )
    write_file(
      "crop.txt",
      "# block 7\n149\n150\n189\n190\n199\n200\n249\n250\n\n400\n401\n225\n225\n225\n300\n1\n65535\n",
    )
    expect run_command("--sizes sizes.txt --crop crop.txt --crashes 0 --loss 0 --totals")
      == CommandResult { stdout: expected }
  })
}

test "cartons of one fruit are totaled through every kind of fault" with scenarios {
  expected = """
    size 1: 19 fruit, 5625 g, 19 full, 0 short
    rejected: 21 fruit, 4360 g
    left over: 0 fruit, 0 g

    """
  with_tool(() => {
    write_file("gift.txt", "1 250 65535\n")
    faults = "--crashes 6 --partitions 2 --blackouts 1 --loss 20"
    expect run_command("--fruit 40 --nodes 5 {faults} --seed 7 --sizes gift.txt --totals")
      == CommandResult { stdout: expected }
  })
}

test "rejects and two sizes share a belt with one lane" with scenarios {
  expected = """
    size 2: 5 fruit, 1399 g, 2 full, 1 short
    size 3: 4 fruit, 900 g, 1 full, 1 short
    rejected: 2 fruit, 251 g
    left over: 0 fruit, 0 g

    """
  with_tool(() => {
    write_file("sizes.txt", "3 200 249\n2 250 299\n")
    write_file("crop.txt", "260\n210\n120\n270\n220\n280\n230\n131\n290\n240\n299\n")
    expect run_command("--sizes sizes.txt --crop crop.txt --lanes 1 --crashes 0 --loss 0 --totals")
      == CommandResult { stdout: expected }
  })
}

test "an empty crop has totals of nothing" with scenarios {
  expected = """
    size 3: 0 fruit, 0 g, 0 full, 0 short
    rejected: 0 fruit, 0 g
    left over: 0 fruit, 0 g

    """
  with_tool(() => {
    write_file("sizes.txt", "3 200 249\n")
    write_file("crop.txt", "# nothing picked\n\n")
    expect run_command("--sizes sizes.txt --crop crop.txt --totals")
      == CommandResult { stdout: expected }
  })
}

// An abandoned shift

test "an abandoned shift's totals have the crop left over, and it exits with 1" with scenarios {
  with_tool(() => {
    write_file("sizes.txt", "48 213 269\n")
    write_file("crop.txt", "240\n100\n250\n")
    expect run_command("--sizes sizes.txt --crop crop.txt --loss 100 --totals") == CommandResult {
      exit_code: 1,
      stdout: "size 48: 0 fruit, 0 g, 0 full, 0 short\nrejected: 0 fruit, 0 g\nleft over: 3 fruit, 590 g\n",
      stderr: "grader: the shift was abandoned after 600s with no progress\n",
    }
  })
}

test "a carton that's still in its lane is left over, and isn't counted by size" with scenarios {
  expected = """
    size 12: 0 fruit, 0 g, 0 full, 0 short
    size 14: 0 fruit, 0 g, 0 full, 0 short
    size 16: 0 fruit, 0 g, 0 full, 0 short
    size 18: 1 fruit, 219 g, 0 full, 1 short
    size 20: 0 fruit, 0 g, 0 full, 0 short
    size 24: 0 fruit, 0 g, 0 full, 0 short
    rejected: 0 fruit, 0 g
    left over: 9 fruit, 1927 g

    """
  with_tool(() => {
    expect run_command("{abandoned_midway} --totals")
      == CommandResult { exit_code: 1, stdout: expected, stderr: abandoned_message }
  })
}

// A shift may be abandoned at any moment, with fruit in the hopper, on the belt and in the lanes.
test "the totals count each fruit once all through a shift, and only shipped cartons by size" (
  seed: u64,
  lanes: Few,
  crashes: Few,
) {
  sizes = parse_sizes("5 250 300\n2 180 239")
  var shift = Shift(Plan { fruit: 50, lanes: 1 + lanes, crashes: u16(crashes), seed }, sizes)
  crop = List.filled_by(50, at => Fruit { id: at + 1, grams: shift.machine.crop[at] })
  look_every(50, edit shift, machine => {
    totals = Totals(machine, sizes)
    counted = totals.sizes.flat_map(size => size.fruit) + totals.rejected + totals.left_over
    expect counted.sorted_by(fruit => fruit.id) == crop
    expect totals.rejected == machine.rejected
    for at, count in [2, 5] {
      cartons = machine.shipped.filter(it => (it.fruit[0].grams < 250) == (count == 2))
      expect totals.sizes[at].fruit == cartons.flat_map(carton => carton.fruit)
      expect totals.sizes[at].full == cartons.count(carton => carton.fruit.size == count)
      expect totals.sizes[at].short == cartons.count(carton => carton.fruit.size < count)
    }
  })
}
