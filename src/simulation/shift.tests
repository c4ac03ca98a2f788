import ../packing { Label }

fn Shift.shipped_ids(self) -> List<Size> {
  @machine.shipped.flat_map(carton => carton.fruit.map(fruit => fruit.id)).sorted()
}

fn expect_all_shipped(shift: Shift) {
  expect shift.is_complete() and shift.violations == []
  expect shift.shipped_ids() == List.filled_by(shift.plan.fruit, n => Size(n + 1))
}

test "every fruit is shipped once, with any number of nodes and lanes" {
  expect_all_shipped(run(Plan { fruit: 60, nodes: each(1, 2, 5), lanes: each(1, 10) }))
}

test "a shift with no fruit ships nothing" {
  shift = run(Plan { fruit: 0 })
  expect shift.is_complete() and shift.machine.shipped.is_empty()
}

test "the same plan gives the same cartons, and another seed gives others" {
  shipped = run(Plan { fruit: 40 }).machine.shipped
  expect run(Plan { fruit: 40 }).machine.shipped == shipped
  expect run(Plan { fruit: 40, seed: 2 }).machine.shipped != shipped
}

test "with no network the shift is abandoned, and no gate has fired" {
  shift = run(Plan { fruit: 5, loss: 100 })
  expect not shift.is_complete() and shift.now == patience
  expect shift.machine.on_belt() == 5
}

test "with no faults there's one leader, and no fruit goes around" {
  shift = run(Plan { fruit: 60, crashes: 0, loss: 0 })
  expect shift.events.size == 1 and shift.machine.laps == 0
}

test "each fault that was asked for strikes, and each crashed node comes back" {
  shift = run(Plan { fruit: 60, crashes: 4, partitions: 2 })
  expect shift.events.count(((_, event)) => event is :crashed(_)) == 4
  expect shift.events.count(((_, event)) => event is :restarted(_)) == 4
  expect shift.events.count(((_, event)) => event is :cut_off(_, _)) == 2
  expect_all_shipped(shift)
}

test "a successor goes on filling the cartons that a crashed leader started" {
  var shift = Shift(Plan { fruit: 100, crashes: 0 })
  while shift.machine.fed < 50 { shift.step() }
  started = shift.machine.unshipped()
  shift.strike(each(:leader_crash, :partition, :blackout), shift.leader() else panic("no leader"))
  shift.finish()

  expect_all_shipped(shift)
  expect shift.events.any(((_, event)) => event is :took_over(found) and found.past_gate > 0)
  expect shift.machine.laps > 0 and started.size >= 5
  for before in started {
    after = shift.machine.shipped.first_where(it => it.label == before.label) else panic("lost")
    expect after.fruit.size > before.fruit.size
    expect after.fruit[..before.fruit.size] == before.fruit
  }
}

test "a cut-off leader goes on choosing beside its successor, and none of that is acted on" {
  var shift = Shift(Plan { fruit: 60, crashes: 0, loss: 0 })
  while shift.machine.fed < 20 { shift.step() }
  deposed = shift.leader() else panic("no leader")
  shift.cut_off_until[deposed] = shift.now + 5s
  for _ in 0..400 { shift.step() }

  expect shift.nodes.count(node => node.replica().is_leader()) == 2
  expect shift.nodes[deposed].replica().log.size > shift.nodes[deposed].replica().committed + 20
  shift.finish()
  expect_all_shipped(shift)
}

test "the audit notices a gate that no node chose" {
  var shift = Shift(Plan { fruit: 1, crashes: 0 })
  while shift.machine.fed == 0 { shift.step() }
  gate = Gate { lane: 1, position: shift.machine.position + 13, choice: 999 }
  shift.audit_gate(gate)
  shift.machine.obey(:fire(gate))
  shift.finish()
  expect shift.violations
    == [:unstored_choice(gate), :wrong_carton(1, Label { lane: 1, number: 1 })]
}

type Few = Int where 0 <= it <= 6

test "whatever fails, no rule is broken and every fruit is shipped" (
  seed: u64,
  size: Few,
  lanes: Few,
  crashes: Few,
  partitions: Few,
  blackouts: Few,
  loss: Few,
) {
  var shift = Shift(Plan {
    fruit: 80,
    lanes: 3 + lanes,
    nodes: 1 + size,
    crashes: u16(crashes),
    partitions: u16(partitions),
    blackouts: u16(blackouts / 2),
    loss: 5 * loss,
    seed,
  })

  // The nodes' states are compared all through the shift, and not only at its end.
  while not shift.is_over() {
    shift.step()
    if shift.now.ms() % 500 == 0 { shift.audit_states() }
  }

  shift.finish()
  expect_all_shipped(shift)
}
