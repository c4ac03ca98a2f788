import ./input { parse_sizes }
import ./packing { Fruit }

// The gate of lane 1 is 13 cups from the scale, and the bin's is 19.
const carton = Label { lane: 1, number: 1 }

// A fruit of size 12.
fn weighed(id: FruitId, position: Position) -> Choice {
  :weighed(Weighing { fruit: Fruit { id, grams: 320 }, position })
}

fn reject(id: FruitId, position: Position) -> Choice {
  :weighed(Weighing { fruit: Fruit { id, grams: 299 }, position })
}

fn replay(choices: [Choice]) -> Grader {
  var grader = Grader(Setup { sizes: parse_sizes("12 300 400"), lanes: 2 })
  for choice in choices { grader.apply(choice) }
  grader
}

test "which sensor spoke first decides whether a fruit gets a carton" {
  expect replay([:carton_ready(carton), weighed(1, 100)]).riders.get(1)
    == Rider { carton, drop: Drop { position: 113, choice: 1 } }
  expect replay([weighed(1, 100), :carton_ready(carton)]).riders.is_empty()
}

test "a full carton closes when its last fruit lands, and no sooner" {
  var grader = replay([:carton_ready(carton)])
  for id in 0..12 { grader.apply(weighed(id, id)) }
  for id in 0..12 {
    expect grader.packing.open == [carton]
    grader.apply(:landed(id))
  }

  expect grader.packing.open.is_empty()
}

test "the idle timer closes a started carton, unless the scale spoke first" {
  started: List<Choice> = [:carton_ready(carton), weighed(1, 100), :landed(1)]
  expect replay(started + [:carton_idle(carton, 1), weighed(2, 300)]).packing.open.is_empty()
  expect replay(started + [weighed(2, 300), :carton_idle(carton, 1)]).packing.open == [carton]
  expect replay([:carton_ready(carton), :carton_idle(carton, 0)]).packing.open == [carton]
}

test "an idle timer that was set before the latest landing closes nothing" {
  var grader = replay([:carton_ready(carton), weighed(1, 100), weighed(2, 101), :landed(1)])
  timer: Choice = :carton_idle(carton, grader.landed_in(carton))
  grader.apply(:landed(2))
  grader.apply(timer)
  expect grader.packing.open == [carton]
  grader.apply(:carton_idle(carton, grader.landed_in(carton)))
  expect grader.packing.open.is_empty()
}

test "a successor lets fruit that has passed its gate go around, to the same carton" {
  var grader = replay([:carton_ready(carton), weighed(1, 100), weighed(2, 101), :took_over(2, 113)])
  expect grader.takeovers == [Takeover { node: 2, riders: 2, past_gate: 1 }]
  expect grader.riders[1].drop is none
  expect grader.riders[2].drop == Drop { position: 114, choice: 2 }

  grader.apply(weighed(1, 143))
  expect grader.riders[1] == Rider { carton, drop: Drop { position: 156, choice: 4 } }
  expect grader.packing.cartons[carton].fruit.size == 2
}

test "a reading that's repeated after its fruit has landed changes nothing" {
  grader = replay([:carton_ready(carton), weighed(1, 100), :landed(1), weighed(1, 100), :landed(1)])
  expect grader.riders.is_empty()
  expect grader.packing.cartons[carton].fruit.size == 1
}

test "a reject neither waits for a lane nor takes one" {
  expect replay([reject(1, 100)]).rejects.get(1) == Drop { position: 119, choice: 0 }
  grader = replay([:carton_ready(carton), reject(1, 100)])
  expect grader.rejects.get(1) == Drop { position: 119, choice: 1 }
  expect grader.packing == replay([:carton_ready(carton)]).packing
}

test "a fruit that fits a size isn't rejected for want of a lane" {
  expect replay([weighed(1, 100)]).rejects.is_empty()
}

test "a takeover keeps a reject's drop, and doesn't count it" {
  grader = replay([reject(1, 90), reject(2, 100), :took_over(2, 113)])
  expect grader.takeovers == [Takeover { node: 2, riders: 0, past_gate: 0 }]
  expect grader.rejects[2] == Drop { position: 119, choice: 1 }
}

test "a reject is forgotten once the belt is past its drop, and gets another if it comes around" {
  var grader = replay([reject(1, 100), weighed(2, 118)])
  expect grader.rejects.has(1)
  grader.apply(weighed(3, 119))
  expect grader.rejects.is_empty()
  grader.apply(reject(1, 146))
  expect grader.rejects[1] == Drop { position: 165, choice: 3 }
}

test "a fruit that has a carton keeps it, whatever it weighs the next time" {
  grader = replay([:carton_ready(carton), weighed(1, 100), reject(1, 146)])
  expect grader.riders[1] == Rider { carton, drop: Drop { position: 159, choice: 2 } }
  expect grader.rejects.is_empty()
}

test "a carton closes when its time is up, and later fruit starts another" {
  next = Label { lane: 2, number: 1 }
  var grader = replay([:carton_ready(carton), :carton_ready(next), weighed(1, 100), :landed(1)])
  grader.apply(:carton_expired(carton))
  expect grader.packing.open == [next]
  grader.apply(weighed(2, 300))
  expect grader.riders[2].carton == next
}

test "a carton whose time is up takes no more, but waits for the fruit that's on its way" {
  var grader = replay([:carton_ready(carton), weighed(1, 100), :landed(1), weighed(2, 200)])
  for choice in [Choice.carton_expired(carton), weighed(3, 201), :took_over(2, 213)] {
    grader.apply(choice)
  }

  expect grader.packing.open == [carton] and not grader.packing.assigned.has(3)
  grader.apply(weighed(2, 246))
  expect grader.riders[2] == Rider { carton, drop: Drop { position: 259, choice: 7 } }
  grader.apply(:landed(2))
  expect grader.packing.open.is_empty()
}

test "an empty carton has no time limit, and nor has one that's unknown" {
  expired: Choice = :carton_expired(carton)
  expect replay([expired, :carton_ready(carton), expired]).packing
    == replay([:carton_ready(carton)]).packing
}
