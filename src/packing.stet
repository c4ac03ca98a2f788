// Decides which carton each fruit goes in. A fruit that has been given a carton keeps it for good.
import ./sizes { Grams, SizeClass }

pub type FruitId = Size
pub type Lane = u8

pub data Fruit { id: FruitId, grams: Grams }

// Names a carton: the lane that it stands in, and which of that lane's cartons it is.
pub data Label { lane: Lane, number: Size }

pub Label is Shown {
  fn text(self) -> Text { "{@lane}-{@number}" }
}

// The fruit assigned to one carton. The first of them sets its size class.
pub type Carton {
  pub readonly class: SizeClass? = none,
  pub readonly fruit: List<Fruit> = [],
  // Its time ran out with fruit on the way. It waits for those, and takes no more.
  pub readonly is_expired: Bool = false,
}
  claim (@class is none) == @fruit.is_empty()
  // An empty carton has no time limit.
  claim not (@is_expired and @fruit.is_empty())
  // No carton mixes size classes, or exceeds its count.
  claim if @class is some(class) {
    @fruit.size <= class.count and every each in @fruit { class.fits(each.grams) }
  }
  // No fruit takes two places in a carton.
  claim every j in 0..@fruit.size {
    every i in 0..j { @fruit[i].id != @fruit[j].id }
  }

pub fn Carton.is_full(self) -> Bool { @class is some(class) and @fruit.size == class.count }

pub fn Carton.takes_more(self) -> Bool { not @is_full() and not @is_expired }

pub type Packing {
  pub readonly cartons: Map<Label, Carton> = Map(),
  pub readonly assigned: Map<FruitId, Label> = Map(),
  // The cartons that are still in their lanes, in the order that they arrived.
  pub readonly open: List<Label> = [],
  // Those of them that are empty, in the same order.
  empty: List<Label> = [],
  // The latest carton that was started for each size, while it's open.
  started: Map<SizeClass, Label> = Map(),
}
  claim is_indexed(@cartons, @open, @empty, @started)
  claim every label in @open { @cartons.has(label) }
  claim every label, carton in @cartons {
    every fruit in carton.fruit { @assigned.get(fruit.id) == label }
  }
  // Each assignment takes up a place in its carton.
  claim every id, label in @assigned {
    @cartons.get(label) is some(carton) and any fruit in carton.fruit { fruit.id == id }
  }

// `empty` and `started` have each open carton that can take a fruit, and no carton that's closed.
spec fn is_indexed(
  cartons: Map<Label, Carton>,
  open: [Label],
  empty: [Label],
  started: Map<SizeClass, Label>,
) -> Bool {
  opaque
  (every label in empty {
    open.has(label) and cartons.get(label) is some(it) and it.class is none
  })
    and (every class, label in started { open.has(label) and cartons.get(label)?.class == class })
    and every label in open {
      if cartons.get(label) is some(carton) {
        if carton.class is some(class) {
          not carton.takes_more() or started.get(class) == label
        } else {
          empty.has(label)
        }
      }
    }
}

// Whether an open carton is empty, or is of this size and has both room and time left.
pub spec fn Packing.has_room_for(self, class: SizeClass) -> Bool {
  any label in @open {
    @cartons[label].fruit.is_empty()
      or (@cartons[label].class == class
        and @cartons[label].fruit.size < class.count
        and not @cartons[label].is_expired)
  }
}

pub fn Packing.new() -> Packing { Packing {} }

// No fruit is assigned to two cartons.
pub proof fn no_fruit_is_in_two_cartons(packing: Packing, a: Label, b: Label) {
  require a != b, packing.cartons.has(a), packing.cartons.has(b)

  claim every one in packing.cartons[a].fruit {
    every other in packing.cartons[b].fruit { one.id != other.id }
  }
}

// Takes note of an empty carton. A label that has been seen before is a repeat, and is ignored.
pub fn Packing.add_carton(edit self, label: Label) {
  if @cartons.has(label) { return }
  @cartons[label] = Carton {}
  @open.push(label)
  @empty.push(label)
}

pub fn Packing.expire(edit self, label: Label) {
  edit carton = @cartons.get(label) else return
  if not carton.fruit.is_empty() { carton.is_expired = true }
}

pub fn Packing.close(edit self, label: Label) {
  @open.retain(other => other != label)
  if @cartons.get(label)?.class is some(class) {
    if @started.get(class) == label { @started.swap_remove(class) }
  } else {
    @empty.retain(other => other != label)
  }
}

pub fn Packing.is_closed(self, label: Label) -> Bool {
  // Other claims rest on this function, so a slip in it mustn't change what they say.
  claim result == (@cartons.has(label) and every other in @open { other != label })

  @cartons.has(label) and not @open.has(label)
}

// Whether the carton is still in its lane, and its time isn't up.
pub fn Packing.has_time_left(self, label: Label) -> Bool {
  // Other claims rest on this function too.
  claim result == (@open.has(label) and @cartons.get(label)?.is_expired == false)

  @open.has(label) and not @cartons[label].is_expired
}

// A carton that has been started comes first, and then the empty one that has waited longest.
fn Packing.carton_for(self, class: SizeClass) -> Label? {
  if @started.get(class) is some(label) and @cartons[label].takes_more() { return label }
  @empty.first()
}

// Gives a new fruit a place, or returns none if no open carton can take it.
pub fn Packing.assign(edit self, fruit: Fruit, class: SizeClass) -> Label? {
  require not @assigned.has(fruit.id), class.fits(fruit.grams)

  // A fruit is only turned away if each open carton is full, is out of time or has another size.
  claim (result is none) == every label in old @open {
    (old @cartons)[label].class is some(other)
      and (other != class
        or (old @cartons)[label].fruit.size == other.count
        or (old @cartons)[label].is_expired)
  }

  claim if result is some(label) {
    (old self).has_time_left(label)
      and @has_time_left(label)
      and @cartons[label].class == class
      and @cartons[label].fruit == (old @cartons)[label].fruit + [fruit]
  }

  // It only starts a carton if no started one can take it.
  claim if result is some(label) and (old @cartons)[label].fruit.is_empty() {
    every other in old @open {
      (old @cartons)[other].class != class or not (old @cartons)[other].takes_more()
    }
  }

  claim every other: Label {
    result == other or @cartons.get(other) == (old @cartons).get(other)
  }

  label = try @carton_for(class)
  edit carton = @cartons[label]
  if carton.class is none {
    @empty.retain(other => other != label)
    @started[class] = label
  }

  carton.class = class
  carton.fruit.push(fruit)
  @assigned[fruit.id] = label
  label
}
