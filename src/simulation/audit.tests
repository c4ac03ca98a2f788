import ../belt { Weighing }
import ../packing { Fruit }

const label = Label { lane: 1, number: 1 }

// Checks a carton of these weights, all but `strays` of which were assigned to it.
fn check(weights: [u16], strays: Size = 0) -> List<Violation> {
  fruit = List.filled_by(weights.size, id => Fruit { id, grams: weights[id] })
  check_carton(PackedCarton { label, fruit }, Map.of(fruit[strays..], it => (it.id, label)))
}

test "each kind of bad carton is found" {
  expect check(List.filled(12, u16(300))) == []
  expect check(List.filled(13, u16(300))) == [:overfilled(label)]
  expect check([300, 299]) == [:mixed_sizes(label)]
  expect check([300, 300], strays: 1) == [:wrong_carton(0, label)]
}

test "a gate is only supported by the weighing that puts a fruit over it" {
  weighing = Weighing { fruit: Fruit { id: 1, grams: 300 }, position: 100 }
  log = [Entry { term: 1, choice: :landed(1) }, Entry { term: 1, choice: :weighed(weighing) }]
  gate = Gate { lane: 1, position: 113, choice: 1 }
  expect supports(log, gate)
  expect not supports(log[..1], gate)
  expect not supports(log, Gate { ..gate, choice: 0 })
  expect not supports(log, Gate { ..gate, lane: 2 })
}

test "a node that's behind hasn't diverged, but one that replayed another choice has" {
  var a = Grader(), b = Grader()
  a.apply(:carton_ready(label))
  expect not have_diverged(a, b)
  b.apply(:landed(1))
  expect have_diverged(a, b)
}
