// The gate of lane 1 is 13 cups from the scale. With one lane, the bin's is at 16, of 43 cups.
const carton = Label { lane: 1, number: 1 }
const avocado = Fruit { id: 1, grams: 250 }

fn with_fruit_on_scale(lanes: Lane = 1) -> Machine {
  var machine = Machine([250], lanes, random.new(1))
  while machine.fed == 0 { _ = machine.advance() }
  machine
}

fn Machine.run(edit self, cups: Size) -> List<Reading> {
  var readings = List<Reading>()
  for _ in 0..cups { readings.append(@advance()) }
  readings
}

fn Machine.fire_in(edit self, cups: Int) {
  @obey(:fire(Gate { outlet: 1, position: @position + cups, choice: 0 }))
}

test "a gate tips its fruit once, however often it's told to" {
  var machine = with_fruit_on_scale()
  for _ in 0..2 { machine.fire_in(13) }
  expect machine.run(13).has(:lane(carton, [1]))
  expect machine.unshipped() == [PackedCarton { label: carton, fruit: [avocado] }]
  expect machine.on_belt() == 0 and not machine.is_finished()

  for _ in 0..2 { machine.obey(:eject(carton)) }
  expect machine.shipped == [PackedCarton { label: carton, fruit: [avocado] }]
  expect machine.is_finished()
}

test "a fruit whose command comes too late goes around and is weighed again" {
  var machine = with_fruit_on_scale()
  _ = machine.run(13)
  machine.fire_in(0)
  readings = machine.run(30)
  expect readings.has(:weighed(Weighing { fruit: avocado, position: machine.position }))
  expect machine.laps == 1
}

test "a fruit that's tipped while the carton is being changed is spilled" {
  var machine = with_fruit_on_scale()
  machine.obey(:eject(carton))
  machine.fire_in(13)
  expect machine.run(20).has(:lane(Label { lane: 1, number: 2 }, []))
  expect machine.spilled == [avocado]
}

test "the bin's gate comes after the last lane's, and what lands there is finished with" {
  (lanes, outlet, distance) = each((Lane(1), 2, 16), (10, 11, 43), (255, 256, 778))
  var machine = with_fruit_on_scale(lanes)
  machine.obey(:fire(Gate { outlet, position: machine.position + distance, choice: 0 }))
  _ = machine.run(distance - 1)
  expect machine.rejected == [] and not machine.is_finished()
  _ = machine.run(1)
  expect machine.rejected == [avocado] and machine.is_finished() and machine.laps == 0
}
