fn Shift.shipped_ids(self) -> List<Size> {
  @machine.shipped.flat_map(carton => carton.fruit.map(fruit => fruit.id)).sorted()
}

fn expect_all_shipped(shift: Shift) {
  expect shift.is_complete()
  expect shift.shipped_ids() == List.filled_by(shift.plan.fruit, n => Size(n + 1))
}

test "every fruit is shipped once, with any number of nodes and lanes" {
  expect_all_shipped(run(Plan { fruit: 60, nodes: each(1, 2, 5), lanes: each(1, 10) }))
}

test "a shift with no fruit ships nothing" {
  shift = run(Plan { fruit: 0 })
  expect shift.is_complete() and shift.machine.shipped.is_empty()
}

test "the same plan gives the same cartons, and another seed gives others" {
  shipped = run(Plan { fruit: 40 }).machine.shipped
  expect run(Plan { fruit: 40 }).machine.shipped == shipped
  expect run(Plan { fruit: 40, seed: 2 }).machine.shipped != shipped
}

test "with no network the shift is abandoned, and no gate has fired" {
  shift = run(Plan { fruit: 5, loss: 100 })
  expect not shift.is_complete() and shift.now == patience
  expect shift.machine.on_belt() == 5
}
