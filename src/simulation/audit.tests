// No options lead to a broken rule, so the tests of a whole shift tamper with it.
import ../belt { Weighing }
import ../grader { Choice }
import ../input { parse_sizes }
import ../packing { Fruit }
import ../replica { Append, Mark }

const setup = Setup { sizes: standard, lanes: 2 }
const label = Label { lane: 1, number: 1 }

// In place of the first takeover, this changes a node's state and none of its commands.
const false_takeover: Choice = :took_over(99, 0)

// Checks a carton of these weights, all but `strays` of which were assigned to it.
fn check(weights: [Grams], strays: Size = 0) -> List<Violation> {
  fruit = List.filled_by(weights.size, id => Fruit { id, grams: weights[id] })
  check_carton(
    PackedCarton { label, fruit },
    standard,
    Map.of(fruit[strays..], it => (it.id, label)),
  )
}

fn weighed(id: FruitId, grams: Grams, position: Size) -> Choice {
  :weighed(Weighing { fruit: Fruit { id, grams }, position })
}

// Restarts a node with another first choice on its disk, and returns the one that was there.
fn Shift.forge_disk(edit self, id: NodeId, choice: Choice) -> Choice {
  was = copy @nodes[id].replica()
  var entries = copy was.log, disk = Replica(id, @nodes.size)
  entries[0].choice = choice
  append = Append { after: Mark { size: 0, term: 0 }, entries, committed: was.committed }
  _ = disk.receive(Message { from: id, to: id, term: was.term, body: :append(append) })
  @nodes[id] = boot(@setup, disk, edit @rng, @now)
  was.log[0].choice
}

// Gates

test "a gate is only supported by the weighing that puts a fruit over it" {
  weighing = Weighing { fruit: Fruit { id: 1, grams: 300 }, position: 100 }
  log = [Entry { term: 1, choice: :landed(1) }, Entry { term: 1, choice: :weighed(weighing) }]
  gate = Gate { outlet: 1, position: 113, choice: 1 }
  expect supports(log, gate)
  expect not supports(log[..1], gate)
  expect not supports(log, Gate { ..gate, choice: 0 })
  expect not supports(log, Gate { ..gate, outlet: 2 })
}

test "the audit notices a gate that no node chose" {
  var shift = Shift(Plan { fruit: 1, crashes: 0 })
  while shift.machine.fed == 0 { shift.step() }
  gate = Gate { outlet: 1, position: shift.machine.position + 13, choice: 999 }
  shift.audit_gate(gate)
  shift.machine.obey(:fire(gate))
  shift.finish()
  expect shift.violations
    == [:unstored_choice(gate), :wrong_carton(1, Label { lane: 1, number: 1 })]
}

test "the audit checks each gate as it's sent, and half of the disks aren't enough" {
  (nodes, copies, is_enough) = each((3, 1, false), (3, 2, true), (4, 2, false), (4, 3, true))
  var shift = Shift(Plan { fruit: 1, nodes, crashes: 0, loss: 0 })
  while shift.machine.fed == 0 { shift.step() }
  for _ in 0..50 { shift.step() }

  // The weighing is committed by now, and then some followers lose their disks.
  leader = shift.leader() else panic("no leader")
  for offset in copies..nodes {
    id = (leader + offset) % nodes
    shift.nodes[id] = :down(Replica(id, nodes), 1h)
  }

  while shift.machine.on_belt() > 0 { shift.step() }
  expect shift.violations.is_empty() == is_enough
  expect shift.violations.all(violation => violation is :unstored_choice(_))
}

// The nodes' states

test "a node that's behind hasn't diverged, but one that replayed another choice has" {
  var a = Grader(setup), b = Grader(setup)
  a.apply(:carton_ready(label))
  expect not whole_comparison_differs(a, b)
  b.apply(:landed(1))
  expect whole_comparison_differs(a, b)
}

test "the quick comparison sees whatever the latest choice changed" {
  choices: List<Choice> = [
    weighed(2, 300, 5),
    weighed(2, 301, 5),
    weighed(2, 300, 6),
    :landed(1),
    :landed(9),
    :carton_ready(Label { lane: 2, number: 1 }),
    :carton_idle(label, 1),
    :carton_expired(label),
    :took_over(0, 0),
    :took_over(1, 0),
  ]
  var a = Grader(setup)
  a.apply(:carton_ready(label))
  a.apply(weighed(1, 300, 1))
  if each(false, true) { a.apply(:landed(1)) }
  var b = copy a
  a.apply(choices[each(0..10)])
  expect not quick_comparison_differs(a, b)
  b.apply(choices[each(0..10)])
  expect quick_comparison_differs(a, b) == (a != b)
}

test "the quick comparison sees a difference in the rejects" {
  var a = Grader(Setup { sizes: parse_sizes("2 300 400"), lanes: 2 }), b = copy a
  a.apply(weighed(1, 299, 5))
  b.apply(weighed(1, 299, 6))
  expect quick_comparison_differs(a, b)
}

test "the audit of a whole shift notices a divergence at the end, however old its cause" {
  var shift = run(Plan { fruit: 10, crashes: 2, loss: 0 })
  expect shift.events.count(((_, event)) => event is :took_over(_)) > 1
  _ = shift.forge_disk(each(0..3), false_takeover)
  shift.finish()
  expect shift.violations == [:diverged]
}

test "the audit of a whole shift notices a divergence that's gone by the end" {
  var shift = Shift(Plan { fruit: 100, nodes: each(2, 3, 5), crashes: 0, loss: 0 })
  while shift.machine.fed < 20 { shift.step() }
  follower = ((shift.leader() else panic("no leader")) + 1) % shift.nodes.size
  true_takeover = shift.forge_disk(follower, false_takeover)
  for _ in 0..200 { shift.step() }
  _ = shift.forge_disk(follower, true_takeover)
  shift.finish()
  expect shift.is_complete() and shift.is_settled() and shift.violations == [:diverged]
}

test "a node is compared just before a crash wipes out its state" {
  var shift = run(Plan { fruit: 10, crashes: 0, loss: 0 })
  _ = shift.forge_disk(0, false_takeover)
  shift.crash(0)
  expect shift.violations == [:diverged]
}

test "each node's state is compared every few seconds, even a busy leader's" {
  var shift = Shift(Plan { nodes: each(2, 3, 5), crashes: 0 })
  while not shift.is_over() {
    shift.step()
    expect shift.compare_at.all(due => shift.now - due < 3s)
  }
}

// The cartons, the spills and the bin

test "each kind of bad carton is found" {
  expect check(List.filled(12, Grams(300))) == []
  expect check(List.filled(13, Grams(300))) == [:overfilled(label)]
  expect check([300, 299]) == [:mixed_sizes(label)]
  expect check([300, 300], strays: 1) == [:wrong_carton(0, label)]
}

test "a fruit that fits no size is found in a carton, even if it was assigned to it" {
  carton = PackedCarton { label, fruit: [Fruit { id: 1, grams: 300 }, Fruit { id: 2, grams: 299 }] }
  assigned = Map.of(carton.fruit, it => (it.id, label))
  expect check_carton(carton, parse_sizes("2 300 400"), assigned) == [:wrongly_packed(2, label)]
}

test "the audit of a whole shift notices a bad carton, whether or not it has been shipped" {
  // No command gets through, but the first gate is stuck open.
  var shift = Shift(Plan { fruit: 25, crashes: 0, loss: 100 })
  for position in 0..200 {
    shift.machine.obey(:fire(Gate { outlet: 1, position, choice: 0 }))
  }

  while shift.machine.position < 200 { shift.step() }
  carton = Label { lane: 1, number: 1 }
  if each(false, true) { shift.machine.obey(:eject(carton)) }
  shift.finish()

  expect shift.violations[..2] == [:mixed_sizes(carton), :overfilled(carton)]
  expect shift.violations[2..] == List.filled_by(25, n => Violation.wrong_carton(n + 1, carton))
}

test "the audit of a whole shift notices a spill" {
  expect with_a_spill().violations == [:spilled(1)]
}

test "the audit of a whole shift notices a good fruit in the bin" {
  var shift = Shift(Plan { fruit: 1, lanes: 1, crashes: 0, loss: 100 })
  while shift.machine.fed == 0 { shift.step() }
  shift.machine.obey(:fire(Gate { outlet: 2, position: shift.machine.position + 16, choice: 0 }))
  shift.finish()
  expect shift.violations == [:wrongly_rejected(1)]
}
