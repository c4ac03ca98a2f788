// Whole shifts. audit.tests, faults.tests and timeline.tests have those parts' own tests, and
// ../timers.tests has when a carton leaves. They share the helpers here.
import server/scenarios
import ../input { parse_sizes }
import ../main { expect_totals }
import ../replica { Term }

pub type Few = Int where 0 <= it <= 6

// What a test draws for a shift. Each number is only a step on a scale, which `plan` spells out.
pub data Draw {
  seed: u64,
  nodes: Few,
  lanes: Few,
  crashes: Few,
  partitions: Few,
  blackouts: Few,
  loss: Few,
}

pub fn Draw.plan(self, fruit: u32) -> Plan {
  Plan {
    fruit,
    lanes: 3 + @lanes,
    nodes: 1 + @nodes,
    crashes: u16(@crashes),
    partitions: u16(@partitions),
    blackouts: u16(@blackouts / 2),
    loss: 5 * @loss,
    seed: @seed,
  }
}

fn Shift.shipped_ids(self) -> List<Size> {
  @machine.shipped.flat_map(carton => carton.fruit.map(fruit => fruit.id)).sorted()
}

pub fn expect_all_shipped(shift: Shift) {
  expect shift.is_complete() and shift.is_settled() and shift.violations == []
  expect shift.shipped_ids() == List.filled_by(shift.plan.fruit else 300, n => Size(n + 1))
}

// The term that a node is leading in, if it's running and thinks that it leads.
fn leading_term(node: Node) -> Term? {
  if node is :running(it) and it.replica.is_leader() { it.replica.term } else { none }
}

pub fn step_until(edit shift: Shift, is_done: fn(Shift) -> Bool) {
  while not is_done(shift) { shift.step() }
}

pub fn strike_leader(edit shift: Shift, fault: Fault) {
  shift.strike(fault, shift.leader() else panic("no leader"))
}

// Runs a shift to its end, and looks at the machine after each run of this many steps.
pub fn look_every(steps: Size, edit shift: Shift, look: fn(Machine)) {
  while not shift.is_over() {
    for _ in 0..steps { shift.step() }
    look(shift.machine)
  }
}

// When each fruit was given its carton and when it really landed, and when each carton left.
pub data Sightings {
  assigned_at: Map<FruitId, Duration> = Map(),
  landed_at: Map<FruitId, Duration> = Map(),
  left_at: List<Duration> = [],
}

pub fn watch_to_the_end(edit shift: Shift) -> Sightings {
  var seen = Sightings {}
  while not shift.is_over() {
    shift.step()
    for node in shift.nodes {
      :running(it) = node else continue
      for id, _ in it.grader.riders { _ = seen.assigned_at.get_or_insert(id, shift.now) }
    }

    for carton in shift.machine.unshipped() {
      for fruit in carton.fruit { _ = seen.landed_at.get_or_insert(fruit.id, shift.now) }
    }

    seen.left_at.grow_to(shift.machine.shipped.size, shift.now)
  }

  shift.finish()
  seen
}

// Takes a carton away, behind the controllers' backs, just before the only fruit drops into it.
pub fn with_a_spill() -> Shift {
  var shift = Shift(Plan { fruit: 1, lanes: 1, crashes: 0, loss: 0 })
  while shift.machine.fed == 0 { shift.step() }
  shift.machine.obey(:eject(Label { lane: 1, number: 1 }))
  shift.finish()
  shift
}

// Ordinary shifts

test "every fruit is shipped once, with any number of nodes and lanes" {
  expect_all_shipped(run(Plan { fruit: 60, nodes: each(1, 2, 5), lanes: each(1, 10) }))
}

test "a shift with no fruit ships nothing" {
  shift = run(Plan { fruit: 0 })
  expect shift.is_complete() and shift.is_settled() and shift.machine.shipped.is_empty()
}

test "the same plan gives the same cartons, and another seed gives others" {
  shipped = run(Plan { fruit: 40 }).machine.shipped
  expect run(Plan { fruit: 40 }).machine.shipped == shipped
  expect run(Plan { fruit: 40, seed: 2 }).machine.shipped != shipped
}

test "with no faults there's one leader, and no fruit goes around" {
  shift = run(Plan { fruit: 60, crashes: 0, loss: 0 })
  expect shift.events.size == 1 and shift.machine.laps == 0
}

test "with no network the shift is abandoned, and no gate has fired" {
  shift = run(Plan { fruit: 5, loss: 100 })
  expect not shift.is_complete() and shift.now == patience
  expect shift.machine.on_belt() == 5
}

// Recovering from faults

test "a successor goes on filling the cartons that a crashed leader started" {
  var shift = Shift(Plan { fruit: 100, crashes: 0 })
  while shift.machine.fed < 50 { shift.step() }
  started = shift.machine.unshipped()
  strike_leader(edit shift, each(:leader_crash, :partition, :blackout))
  shift.finish()

  expect_all_shipped(shift)
  expect shift.events.any(((_, event)) => event is :took_over(found) and found.past_gate > 0)
  expect shift.machine.laps > 0 and started.size >= 5
  for before in started {
    after = shift.machine.shipped.first_where(it => it.label == before.label) else panic("lost")
    expect after.fruit.size > before.fruit.size
    expect after.fruit[..before.fruit.size] == before.fruit
  }
}

test "a cut-off leader goes on choosing beside its successor, and none of that is acted on" {
  var shift = Shift(Plan { fruit: 60, crashes: 0, loss: 0 })
  while shift.machine.fed < 20 { shift.step() }
  deposed = shift.leader() else panic("no leader")
  shift.cut_off_until[deposed] = shift.now + 5s
  for _ in 0..400 { shift.step() }

  expect shift.nodes.count(node => node.replica().is_leader()) == 2
  expect shift.nodes[deposed].replica().log.size > shift.nodes[deposed].replica().committed + 20
  shift.finish()
  expect_all_shipped(shift)
}

test "whatever fails, no rule is broken and every fruit is shipped" (draw: Draw) {
  var shift = Shift(draw.plan(fruit: 80))

  // The nodes' whole states are compared all through the shift, and not only at its end.
  while not shift.is_over() {
    shift.step()
    if shift.now.ms() % 500 == 0 { shift.audit_whole_states() }
  }

  shift.finish()
  expect_all_shipped(shift)
}

// There's little fruit, so that the faults come back to back, and each hits a leader that has just
// been elected. A node is out for 6 seconds at most, and an election may take a few tries.
test "soon after any run of faults a node takes over, and every fruit is shipped" (draw: Draw) {
  var shift = Shift(Plan {
    ..draw.plan(fruit: 10),
    lanes: 255 - 42 * draw.lanes,
    nodes: 2 + draw.nodes,
    crashes: u16(2 * draw.crashes),
    partitions: u16(1 + 8 * draw.partitions),
    blackouts: u16(draw.blackouts),
    loss: 0,
  })

  while not shift.faults_to_come.is_empty() {
    expect not shift.is_over()
    shift.step()
  }

  deadline = shift.now + 10s
  while shift.now < deadline { shift.step() }
  leader = shift.nodes[shift.leader() else panic("no leader")].replica()
  expect leader.log[..leader.committed].last()?.term == leader.term

  shift.finish()
  expect_all_shipped(shift)
}

// Each leader is cut off as soon as it's elected, so nothing is committed until the faults stop.
test "two nodes ship everything after a run of partitions" with scenarios {
  faults = each("--partitions 20 --loss 30", "--crashes 0 --partitions 600 --loss 0")
  expected = "size 1: 300 fruit, 63000 g, 300 full, 0 short\n"
  expect_totals("1 200 249\n", List.filled(300, 210), 0, "--nodes 2 --lanes 255 {faults}", expected)
}

// So a log grows with the work that there is to do, and not with how often it's heard of.
test "whatever fails, a log has each new carton and each landing once" (draw: Draw) {
  shift = run(draw.plan(fruit: 30))

  expect_all_shipped(shift)
  choices = shift.nodes[0].replica().log.map(entry => entry.choice)
  news = choices.filter(choice => choice is :carton_ready(_) | :landed(_))
  expect news.size == Set.of(news).size
}

// Rejects

test "a reject that misses its gate goes around, and lands on a later lap" {
  var shift = Shift(Plan { fruit: 1, lanes: each(1, 255), crashes: 0 }, parse_sizes("1 1 1"))
  while shift.machine.fed == 0 { shift.step() }
  for _ in 0..50 { shift.step() }
  for id in 0..3 {
    shift.nodes[id] = :down(shift.nodes[id].replica(), shift.now + 90s)
  }

  shift.finish()
  expect shift.is_complete() and shift.violations == []
  expect shift.machine.rejected.size == 1 and shift.machine.laps > 0
}

test "landings in the bin are progress, however long they're all there is" {
  shift = run(Plan { fruit: 5000, nodes: 1, lanes: 1, crashes: 0 }, parse_sizes("1 1 1"))
  expect shift.now > patience and shift.is_complete() and shift.machine.rejected.size == 5000
}

// Each size takes some of its own 40 g band of the drawn crop's weights.
test "whatever fails, just the fruit that fits no size is rejected, and the rest is packed by size" (
  draw: Draw,
  widths: [Few; 5],
) {
  var text = "", count_for = Map<Int, Int>()
  for band, width in widths {
    (count, lightest) = ([1, 2, 3, 7, 255][band], 140 + 40 * band)
    text.add("{count} {lightest} {lightest + 6 * width}\n")
    for grams in lightest..=lightest + 6 * width { count_for[grams] = count }
  }

  shift = run(Plan { ..draw.plan(fruit: 50), lanes: 1 + draw.lanes }, parse_sizes(text))
  expect shift.is_complete() and shift.is_settled() and shift.violations == []

  rejected = shift.machine.rejected
  expect rejected.all(fruit => not count_for.has(fruit.grams))
  expect (shift.shipped_ids() + rejected.map(fruit => fruit.id)).sorted()
    == List.filled_by(50, n => Size(n + 1))
  for carton in shift.machine.shipped {
    count = count_for[carton.fruit[0].grams]
    expect carton.fruit.size <= count
    expect carton.fruit.all(fruit => count_for.get(fruit.grams) == count)
  }
}
