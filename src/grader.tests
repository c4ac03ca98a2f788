import ./packing { Fruit }
import ./sizes { standard }

// The gate of lane 1 is 13 cups from the scale.
const carton = Label { lane: 1, number: 1 }

// A fruit of size 12.
fn weighed(id: FruitId, position: Position) -> Choice {
  :weighed(Weighing { fruit: Fruit { id, grams: 320 }, position })
}

fn replay(choices: [Choice]) -> Grader {
  var grader = Grader(Setup { sizes: standard })
  for choice in choices { grader.apply(choice) }
  grader
}

test "which sensor spoke first decides whether a fruit gets a carton" {
  expect replay([:carton_ready(carton), weighed(1, 100)]).riders.get(1)
    == Rider { carton, drop: Drop { position: 113, choice: 1 } }
  expect replay([weighed(1, 100), :carton_ready(carton)]).riders.is_empty()
}

test "a full carton closes when its last fruit lands, and no sooner" {
  var grader = replay([:carton_ready(carton)])
  for id in 0..12 { grader.apply(weighed(id, id)) }
  for id in 0..12 {
    expect grader.packing.open == [carton]
    grader.apply(:landed(id))
  }

  expect grader.packing.open.is_empty()
}

test "the idle timer closes a started carton, unless the scale spoke first" {
  started: List<Choice> = [:carton_ready(carton), weighed(1, 100), :landed(1)]
  expect replay(started + [:carton_idle(carton, 1), weighed(2, 300)]).packing.open.is_empty()
  expect replay(started + [weighed(2, 300), :carton_idle(carton, 1)]).packing.open == [carton]
  expect replay([:carton_ready(carton), :carton_idle(carton, 0)]).packing.open == [carton]
}

test "an idle timer that was set before the latest landing closes nothing" {
  var grader = replay([:carton_ready(carton), weighed(1, 100), weighed(2, 101), :landed(1)])
  timer: Choice = :carton_idle(carton, grader.landed_in(carton))
  grader.apply(:landed(2))
  grader.apply(timer)
  expect grader.packing.open == [carton]
  grader.apply(:carton_idle(carton, grader.landed_in(carton)))
  expect grader.packing.open.is_empty()
}

test "a successor lets fruit that has passed its gate go around, to the same carton" {
  var grader = replay([:carton_ready(carton), weighed(1, 100), weighed(2, 101), :took_over(2, 113)])
  expect grader.takeovers == [Takeover { node: 2, riders: 2, past_gate: 1 }]
  expect grader.riders[1].drop is none
  expect grader.riders[2].drop == Drop { position: 114, choice: 2 }

  grader.apply(weighed(1, 143))
  expect grader.riders[1] == Rider { carton, drop: Drop { position: 156, choice: 4 } }
  expect grader.packing.cartons[carton].fruit.size == 2
}

test "a reading that's repeated after its fruit has landed changes nothing" {
  grader = replay([:carton_ready(carton), weighed(1, 100), :landed(1), weighed(1, 100), :landed(1)])
  expect grader.riders.is_empty()
  expect grader.packing.cartons[carton].fruit.size == 1
}
