import ../belt { Weighing }
import ../grader { Choice, Setup }
import ../input { parse_sizes }
import ../packing { Fruit }
import ../sizes { Grams, standard }

const setup = Setup { sizes: standard, lanes: 2 }
const label = Label { lane: 1, number: 1 }

// Checks a carton of these weights, all but `strays` of which were assigned to it.
fn check(weights: [Grams], strays: Size = 0) -> List<Violation> {
  fruit = List.filled_by(weights.size, id => Fruit { id, grams: weights[id] })
  check_carton(
    PackedCarton { label, fruit },
    standard,
    Map.of(fruit[strays..], it => (it.id, label)),
  )
}

test "each kind of bad carton is found" {
  expect check(List.filled(12, Grams(300))) == []
  expect check(List.filled(13, Grams(300))) == [:overfilled(label)]
  expect check([300, 299]) == [:mixed_sizes(label)]
  expect check([300, 300], strays: 1) == [:wrong_carton(0, label)]
}

test "a gate is only supported by the weighing that puts a fruit over it" {
  weighing = Weighing { fruit: Fruit { id: 1, grams: 300 }, position: 100 }
  log = [Entry { term: 1, choice: :landed(1) }, Entry { term: 1, choice: :weighed(weighing) }]
  gate = Gate { outlet: 1, position: 113, choice: 1 }
  expect supports(log, gate)
  expect not supports(log[..1], gate)
  expect not supports(log, Gate { ..gate, choice: 0 })
  expect not supports(log, Gate { ..gate, outlet: 2 })
}

test "a node that's behind hasn't diverged, but one that replayed another choice has" {
  var a = Grader(setup), b = Grader(setup)
  a.apply(:carton_ready(label))
  expect not have_diverged(a, b)
  b.apply(:landed(1))
  expect have_diverged(a, b)
}

fn weighed(id: FruitId, grams: Grams, position: Size) -> Choice {
  :weighed(Weighing { fruit: Fruit { id, grams }, position })
}

test "the quick comparison sees whatever the latest choice changed" {
  choices: List<Choice> = [
    weighed(2, 300, 5),
    weighed(2, 301, 5),
    weighed(2, 300, 6),
    :landed(1),
    :landed(9),
    :carton_ready(Label { lane: 2, number: 1 }),
    :carton_idle(label, 1),
    :carton_expired(label),
    :took_over(0, 0),
    :took_over(1, 0),
  ]
  var a = Grader(setup)
  a.apply(:carton_ready(label))
  a.apply(weighed(1, 300, 1))
  if each(false, true) { a.apply(:landed(1)) }
  var b = copy a
  a.apply(choices[each(0..10)])
  expect not are_diverging(a, b)
  b.apply(choices[each(0..10)])
  expect are_diverging(a, b) == (a != b)
}

test "a fruit that fits no size is found in a carton, even if it was assigned to it" {
  carton = PackedCarton { label, fruit: [Fruit { id: 1, grams: 300 }, Fruit { id: 2, grams: 299 }] }
  assigned = Map.of(carton.fruit, it => (it.id, label))
  expect check_carton(carton, parse_sizes("2 300 400"), assigned) == [:wrongly_packed(2, label)]
}

test "the quick comparison sees a difference in the rejects" {
  var a = Grader(Setup { sizes: parse_sizes("2 300 400"), lanes: 2 }), b = copy a
  a.apply(weighed(1, 299, 5))
  b.apply(weighed(1, 299, 6))
  expect are_diverging(a, b)
}
