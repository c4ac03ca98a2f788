// When a carton that isn't full leaves: after 15 seconds without a fruit, or after its fill time.
// grader.tests has what replaying each timer's choice does.
import server/scenarios { run_command }
import ./input { parse_sizes }
import ./main { expect_totals, with_tool }
import ./replica { NodeId }
import ./simulation/plan { Plan }
import ./simulation/shift {
  Draw, Fault, Few, Shift, expect_all_shipped, step_until, strike_leader, watch_to_the_end,
}
import ./sizes { standard }

// Even with no loss, a packet may be held up, and a lane only reports once a second.
const leeway = 3s

const calm = "--lanes 2 --crashes 0 --loss 0"

// Nodes 0 and 1 have just replayed the first landing in a carton that has a minute to fill.
fn cluster_with_landing() -> List<Controller> {
  var nodes = cluster_with_fruit(fill_time: 1m)
  talk(edit nodes, 0, 1, 5m)  // No time is counted while the fruit is on its way.
  _ = nodes[0].sense(:lane(carton, [1]))
  for _ in 0..2 { talk(edit nodes, 0, 1) }
  nodes
}

// Lets one node talk to another until this time, and returns whether it then ejects the carton.
fn ejects_at(edit nodes: List<Controller>, from: NodeId, to: NodeId, time: Duration) -> Bool {
  talk(edit nodes, from, to, time - nodes[from].now)
  nodes[from].sense(:lane(carton, [])) == [:eject(carton)]
}

// The 15 seconds

test "an idle carton is ejected once a majority has stored the timer's choice" {
  var nodes = cluster_with_fruit()
  talk(edit nodes, 0, 1)
  _ = nodes[0].sense(:lane(carton, [1]))
  talk(edit nodes, 0, 1)
  talk(edit nodes, 0, 1, 14s)
  expect nodes[0].sense(:lane(carton, [1])) == []
  _ = nodes[0].tick(nodes[0].now + 1s)
  expect nodes[0].sense(:lane(carton, [1])) == []
  talk(edit nodes, 0, 1)
  expect nodes[0].sense(:lane(carton, [1])) == [:eject(carton)]
}

test "a timer that runs out just after a landing doesn't close the carton" {
  var nodes = cluster_with_fruit()
  talk(edit nodes, 0, 1)
  _ = nodes[0].sense(:lane(carton, [1]))
  _ = nodes[0].sense(weighed(2, 200))
  talk(edit nodes, 0, 1)
  talk(edit nodes, 0, 1, 14s)

  // The second landing is logged, but isn't committed when the first one's timer runs out.
  _ = nodes[0].sense(:lane(carton, [1, 2]))
  talk(edit nodes, 0, 1, 1s)
  talk(edit nodes, 0, 1, 14s)
  expect nodes[0].sense(:lane(carton, [1, 2])) == []
  talk(edit nodes, 0, 1, 1s)
  expect nodes[0].sense(:lane(carton, [1, 2])) == [:eject(carton)]
}

test "a successor's overdue timer doesn't close a carton that has just had a landing" {
  var nodes = cluster_with_fruit()
  talk(edit nodes, 0, 1)
  _ = nodes[0].sense(:lane(carton, [1]))
  _ = nodes[0].sense(weighed(2, 200))
  for _ in 0..2 { talk(edit nodes, 0, 1) }

  // Node 1 stores the second landing, and takes over before it learns that it's committed.
  _ = nodes[0].sense(:lane(carton, [1, 2]))
  talk(edit nodes, 0, 1)
  talk(edit nodes, 1, 2, 15s)
  for _ in 0..3 { talk(edit nodes, 1, 2) }
  expect nodes[1].grader.riders.is_empty()
  expect nodes[1].sense(:lane(carton, [1, 2])) == []
  talk(edit nodes, 1, 2, 15s)
  expect nodes[1].sense(:lane(carton, [1, 2])) == [:eject(carton)]
}

// This watches the real cartons. The loss is heavy, so that fruit goes around for longer than the
// idle timer runs, and landings are slow to be committed.
test "whatever fails, a short carton only leaves 15 seconds or more after its last landing" (
  draw: Draw,
) {
  var shift = Shift(Plan {
    ..draw.plan(fruit: 40),
    lanes: 10 + 5 * draw.lanes,
    blackouts: 0,
    loss: 50 - 3 * draw.loss,
  })

  seen = watch_to_the_end(edit shift)
  expect not shift.machine.shipped.is_empty()
  for at, shipped in shift.machine.shipped {
    last = shipped.fruit.last() else panic("an empty carton was shipped")
    if not shipped.is_full(standard) { expect seen.left_at[at] - seen.landed_at[last.id] >= 15s }
  }
}

// Fruit #4 lands at 19.6s, on its second lap, and #1 comes around within 15 seconds of that.
test "a carton that has just had a landing stays for the next fruit of its size" with scenarios {
  with_tool(() => {
    report = run_command("--fruit 10 --lanes 40 --loss 10 --crashes 0 --seed 1171").stdout
    expect report.lines().filter(line => line.contains("size 16"))
      == ["carton 1-1: size 16, 5 fruit, 1227 g"]
  })
}

// The fill time

test "a carton stays for its fill time, whether or not more fruit lands in it" {
  var nodes = cluster_with_landing()
  due = nodes[0].now - heartbeat + 1m
  if each(false, true) {
    _ = nodes[0].sense(weighed(2, 200))
    talk(edit nodes, 0, 1, 50s)
    _ = nodes[0].sense(:lane(carton, [1, 2]))
    talk(edit nodes, 0, 1)
  }

  expect not ejects_at(edit nodes, 0, 1, due - 1ms)
  expect ejects_at(edit nodes, 0, 1, due)
}

test "a successor carries on with the time that has run, unless it has restarted" {
  var nodes = cluster_with_landing()
  var due = nodes[1].now + 1m
  if each(false, true) {
    nodes[1] = Controller.boot(nodes[1].grader.setup, nodes[1].replica, random.new(1), due - 50s)
    due += 10s
  }

  talk(edit nodes, 1, 2, 40s)
  for _ in 0..2 { talk(edit nodes, 1, 2) }
  expect not ejects_at(edit nodes, 1, 2, due - 1ms)
  expect ejects_at(edit nodes, 1, 2, due)
}

test "a leader logs that the time is up once, and at once if it leads again after losing that" {
  var nodes = cluster_with_landing()
  for _ in 0..3 { _ = nodes[0].tick(nodes[0].now + 1m) }
  expect nodes[0].replica.log.count(entry => entry.choice == :carton_expired(carton)) == 1
  expect nodes[0].sense(:lane(carton, [1])) == []

  talk(edit nodes, 1, 2, timeout)
  for _ in 0..2 { talk(edit nodes, 1, 0) }
  expect not nodes[0].replica.log.any(entry => entry.choice == :carton_expired(carton))

  talk(edit nodes, 0, 1, timeout)
  expect ejects_at(edit nodes, 0, 1, nodes[0].now + heartbeat)
}

// The times run from less than a fruit's trip to its lane to more than the idle timer's.
test "whatever fails, a short carton only leaves once its fill time is up" (draw: Draw, time: Few) {
  fill_time = 1 + time * time
  var shift = Shift(Plan {
    ..draw.plan(fruit: 50),
    lanes: 3 + 2 * draw.lanes,
    loss: 7 * draw.loss,
    fill_time,
  })

  seen = watch_to_the_end(edit shift)
  expect_all_shipped(shift)
  for at, shipped in shift.machine.shipped {
    due = seen.landed_at[shipped.fruit[0].id] + Duration.from_seconds(fill_time)
    if not shipped.is_full(standard) { expect seen.left_at[at] >= due }
  }
}

// Each fruit is of one size, so that it keeps coming. The cartons of 255 never fill in time.
test "with no fault, a carton takes fruit until its time is up, and then leaves" {
  (fill_time, count) = (each(1, 7, 20), each(12, 255))
  plan = Plan { fruit: 200, lanes: each(1, 10), crashes: 0, loss: 0, seed: each(1, 2), fill_time }
  var shift = Shift(plan, parse_sizes("{count} 1 65535"))
  seen = watch_to_the_end(edit shift)
  expect_all_shipped(shift)
  for at, shipped in shift.machine.shipped {
    due = seen.landed_at[shipped.fruit[0].id] + Duration.from_seconds(fill_time)
    assigned_at = shipped.fruit.map(fruit => seen.assigned_at[fruit.id]).max() else panic("empty")
    landed_at = seen.landed_at[shipped.fruit[shipped.fruit.size - 1].id]
    done_at = if shipped.fruit.size == count { landed_at } else { max(landed_at, due) }
    expect assigned_at < due + leeway
    expect done_at <= seen.left_at[at] < done_at + leeway

    // No later carton got a fruit that this one had room and time for.
    expect shipped.fruit.size == count
      or not seen.assigned_at.any((_, time) => assigned_at < time < due)
  }
}

test "a takeover keeps a carton's time, and only a blackout starts it again" {
  (fault, lost) = each((Fault.leader_crash, 0s), (Fault.partition, 0s), (Fault.blackout, 500s))
  var shift = Shift(Plan { fruit: 1, lanes: 1, crashes: 0, loss: 0, fill_time: 540 })
  step_until(edit shift, it => not it.machine.unshipped().is_empty())
  due = shift.now + 540s
  step_until(edit shift, it => it.now >= due - 40s)
  strike_leader(edit shift, fault)
  seen = watch_to_the_end(edit shift)

  expect_all_shipped(shift)
  outage = if fault is :blackout { 6s } else { 0s }
  expect due + lost <= seen.left_at[0] < due + lost + outage + leeway
}

test "a fill time takes the place of the 15 seconds" with scenarios {
  (option, cartons) = each(("", "0 full, 3 short"), (" --fill-time 90", "1 full, 0 short"))
  expected = "size 3: 3 fruit, 660 g, {cartons}\n"
  expect_totals("3 200 249\n", [210, 220, 230], 175, calm + option, expected)
}

test "a fill time may be shorter than the 15 seconds" with scenarios {
  expected = "size 3: 3 fruit, 660 g, 0 full, 3 short\n"
  expect_totals("3 200 249\n", [210, 220, 230], 77, "{calm} --fill-time 1", expected)
}

test "a trickle of fruit doesn't keep a carton past its fill time" with scenarios {
  expected = "size 5: 5 fruit, 1145 g, 0 full, 3 short\n"
  expect_totals("5 200 249\n", [210, 220, 230, 240, 245], 140, "{calm} --fill-time 31", expected)
}

test "cartons keep their fill time through every kind of fault" with scenarios {
  expect_totals(
    "3 200 249\n2 250 299\n",
    [210, 260, 220, 270, 230, 280],
    90,
    "--nodes 5 --crashes 12 --partitions 3 --blackouts 2 --loss 10 --fill-time 300",
    "size 2: 3 fruit, 810 g, 1 full, 1 short\nsize 3: 3 fruit, 660 g, 1 full, 0 short\n",
  )
}

test "a fruit can wait out the longest fill time for the only lane" with scenarios {
  expect_totals(
    "3 200 249\n2 250 299\n",
    [210, 260],
    0,
    "--lanes 1 --crashes 0 --fill-time 540",
    "size 2: 1 fruit, 260 g, 0 full, 1 short\nsize 3: 1 fruit, 210 g, 0 full, 1 short\n",
  )
}

// Each blackout has all nine nodes replay the log, with 200 cartons being timed.
test "200 sizes are filled side by side, through blackouts" with scenarios {
  set_time_limit(120s)
  var sizes = "", expected = ""
  for count in 56..=255 {
    grams = count + 45
    sizes.add("{count} {grams} {grams}\n")
    expected.add("size {count}: 8 fruit, {8 * grams} g, 0 full, 1 short\n")
  }

  options = "--lanes 255 --nodes 9 --crashes 0 --blackouts 20 --fill-time 540"
  expect_totals(sizes, List.filled_by(1600, at => 101 + at % 200), 0, options, expected)
}
