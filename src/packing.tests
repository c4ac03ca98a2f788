import ./sizes { Count, standard }

const first = Label { lane: 1, number: 1 }
const second = Label { lane: 2, number: 1 }

fn with_cartons(labels: [Label]) -> Packing {
  var packing = Packing {}
  for label in labels { packing.add_carton(label) }
  packing
}

fn Packing.offer(edit self, fruit: Fruit) -> Label? {
  @assign(fruit, standard.class_of(fruit.grams) else panic("the standard sizes have no gaps"))
}

test "each size gets its own carton, and a size with no carton is turned away" {
  var packing = with_cartons([first, second])
  expect packing.offer(Fruit { id: 1, grams: 300 }) == first
  expect packing.offer(Fruit { id: 2, grams: 299 }) == second
  expect packing.offer(Fruit { id: 3, grams: 350 }) == first
  expect packing.offer(Fruit { id: 4, grams: 200 }) is none
  expect not packing.assigned.has(4)
}

test "a carton takes exactly its count" {
  (grams, count) = each((Grams(320), 12), (270, 14), (240, 16), (210, 18), (190, 20), (150, 24))
  var packing = with_cartons([first, second])
  for id in 0..count { expect packing.offer(Fruit { id, grams }) == first }
  expect packing.cartons[first].is_full()
  expect packing.offer(Fruit { id: 99, grams }) == second
}

test "a closed carton takes no more, even if its arrival is reported again" {
  var packing = with_cartons([first])
  expect packing.offer(Fruit { id: 1, grams: 300 }) == first
  packing.close(first)
  packing.add_carton(first)
  expect packing.offer(Fruit { id: 2, grams: 300 }) is none
  expect packing.cartons[first].fruit.size == 1
}

test "a carton takes exactly its count, at either end of the range" {
  class = SizeClass { count: each(1, 255), lightest: 200, heaviest: 200 }
  var packing = with_cartons([first])
  for id in 0..class.count {
    expect packing.assign(Fruit { id, grams: 200 }, class) == first
  }

  expect packing.cartons[first].is_full()
  expect packing.assign(Fruit { id: 999, grams: 200 }, class) is none
}

test "a carton whose time is up is passed over for an empty one" {
  var packing = with_cartons([first, second])
  expect packing.offer(Fruit { id: 1, grams: 300 }) == first
  packing.expire(first)
  expect packing.offer(Fruit { id: 2, grams: 300 }) == second
  packing.expire(second)
  expect packing.offer(Fruit { id: 3, grams: 300 }) is none
}

type Few = Int where 1 <= it <= 4
type Step = add(lane: Few) | offer(count: Few) | expire(lane: Few) | close(lane: Few)

fn label_in(lane: Few) -> Label { Label { lane: Lane(lane), number: 1 } }

// The model looks at each open carton, in the order that they arrived.
test "a fruit joins a started carton, or else the empty one that has waited longest" (
  steps: List<Step>,
) {
  var packing = Packing()
  for id, step in steps {
    match step {
      :add(lane) => packing.add_carton(label_in(lane))
      :expire(lane) => packing.expire(label_in(lane))
      :close(lane) => packing.close(label_in(lane))
      :offer(count) => {
        grams = Grams(count)
        class = SizeClass { count: Count(count), lightest: grams, heaviest: grams }
        expected = packing.open.first_where(label => {
          carton = packing.cartons[label]
          carton.class == class and carton.fruit.size < count and not carton.is_expired
        }) else packing.open.first_where(label => packing.cartons[label].fruit.is_empty())

        expect packing.assign(Fruit { id, grams }, class) == expected
      }
    }
  }
}
