// The terms in which claims describe the machine.
part of machine

pub spec fn Machine.is_in_crop(self, fruit: Fruit) -> Bool {
  @crop.get(fruit.id - 1) == fruit.grams
}

// Whether this fruit, with this weight, has left the hopper.
pub spec fn Machine.has_fed(self, fruit: Fruit) -> Bool {
  1 <= fruit.id <= @fed and @crop.get(fruit.id - 1) == fruit.grams
}

// How many places this fruit is in: cups, cartons, the bin and the floor.
spec fn Machine.places_of(self, fruit: Fruit) -> Int {
  @cups.count(cup => cup == fruit)
    + @chutes.sum(chute => chute.carton.fruit.count_of(fruit))
    + @shipped.sum(carton => carton.fruit.count_of(fruit))
    + @rejected.count_of(fruit)
    + @spilled.count_of(fruit)
}

// The real cartons, whether or not they've been shipped.
pub spec fn Machine.cartons(self) -> [PackedCarton] {
  @shipped + @chutes.map(chute => chute.carton)
}

pub spec fn Machine.is_unused(self) -> Bool {
  @armed.is_empty()
    and @rejected.is_empty()
    and @spilled.is_empty()
    and every carton in @cartons() { carton.label.number == 1 and carton.fruit.is_empty() }
}

// What's now in the cup that crosses the scale when the belt is at this position.
pub spec fn Machine.in_cup(self, position: Int) -> Fruit? { @cups[position.floor_mod(@cups.size)] }

pub spec fn Machine.is_carrying(self, fruit: Fruit) -> Bool { @cups.has(fruit) }

pub spec fn Machine.has_left_belt(self, id: FruitId) -> Bool {
  id <= @fed and every cup in @cups { cup?.id != id }
}

// Whether this carton is standing in its lane, ready for fruit.
pub spec fn Machine.is_offering(self, label: Label) -> Bool {
  @chutes.get(label.lane - 1) is some(chute)
    and chute.carton.label == label
    and chute.ready_at <= @position
}

pub spec fn Machine.has_shipped(self, label: Label) -> Bool {
  @chutes.get(label.lane - 1) is some(chute) and 1 <= label.number < chute.carton.label.number
}

pub spec fn Machine.has_offered(self, label: Label) -> Bool {
  @is_offering(label) or @has_shipped(label)
}

// The fruit did cross the scale then, so for the rest of that lap its cup holds no other.
pub spec fn Machine.has_weighed(self, weighing: Weighing) -> Bool {
  @has_fed(weighing.fruit)
    and weighing.position <= @position
    and if @position - weighing.position < @cups.size {
      @in_cup(weighing.position) is none or @in_cup(weighing.position) == weighing.fruit
    }
}

// What a reading says is true, however long ago it was taken.
pub spec fn Machine.confirms(self, reading: Reading) -> Bool {
  match reading {
    :belt_at(position) => position <= @position
    :weighed(weighing) => @has_weighed(weighing)
    :lane(carton, landed) => @has_offered(carton) and every id in landed { @has_left_belt(id) }
  }
}

// Nothing that has happened is undone, and a cup is only filled at the scale.
pub spec fn Machine.follows(self, was: Machine) -> Bool {
  @crop == was.crop
    and @cups.size == was.cups.size
    and @bin() == was.bin()
    and @fed >= was.fed
    and @position >= was.position
    and (every label: Label { not was.has_offered(label) or @has_offered(label) })
    and (every id: FruitId { not was.has_left_belt(id) or @has_left_belt(id) })
    and every position in @position - @cups.size + 1..=was.position {
      @in_cup(position) is none or @in_cup(position) == was.in_cup(position)
    }
}

// The machine has at most armed the command's gate, or swapped its carton for an empty one.
pub spec fn Machine.has_obeyed(self, was: Machine, command: Command) -> Bool {
  @follows(was)
    and @rejected == was.rejected
    and @spilled == was.spilled
    and (every gate in @armed { was.armed.has(gate) or command == :fire(gate) })
    and (every carton in @cartons() { carton.fruit.is_empty() or was.cartons().has(carton) })
    and every label: Label {
      if @has_shipped(label) { was.has_shipped(label) or command == :eject(label) }
    }
}

// The fruit that this gate tips, if it's due at this position.
pub spec fn Machine.tipped_by(self, gate: Gate, position: Int) -> Fruit? {
  if gate.position == position { @in_cup(position - distance_to_gate(gate.outlet)) } else { none }
}

// Whether an armed gate tips this fruit into this outlet at this position.
pub spec fn Machine.tips(self, fruit: Fruit, outlet: Outlet, position: Int) -> Bool {
  any gate in @armed {
    gate.outlet == outlet and @tipped_by(gate, position) == fruit
  }
}

// A carton or the bin has only gained what its own gate tipped at this position, and a fruit has
// only been spilled if its lane had no carton ready.
pub spec fn Machine.has_tipped(self, was: Machine, position: Int) -> Bool {
  @shipped == was.shipped
    and @chutes.size == was.chutes.size
    and (every gate in @armed { was.armed.has(gate) })
    and (every at, chute in @chutes {
      chute.carton.label == was.chutes[at].carton.label
        and chute.ready_at == was.chutes[at].ready_at
        and every fruit in chute.carton.fruit {
          was.chutes[at].carton.fruit.has(fruit)
            or was.tips(fruit, chute.carton.label.lane, position)
        }
    })
    and (every fruit in @rejected {
      was.rejected.has(fruit) or was.tips(fruit, was.bin(), position)
    })
    and every fruit in @spilled {
      was.spilled.has(fruit) or any chute in was.chutes {
        chute.ready_at > position and was.tips(fruit, chute.carton.label.lane, position)
      }
    }
}

spec fn Machine.has_only_emptied(self, was: Machine) -> Bool {
  @cups.size == was.cups.size and every at, cup in @cups { cup is none or cup == was.cups[at] }
}

proof fn packed_is_off_the_belt(machine: Machine, chute: Chute) {
  require machine.chutes.has(chute)
  claim every fruit in chute.carton.fruit { machine.has_left_belt(fruit.id) }
}

pub proof fn holds_fed_fruit_once(machine: Machine, carton: PackedCarton) {
  require machine.cartons().has(carton)
  claim every fruit in carton.fruit { machine.has_fed(fruit) }
  claim carton.fruit.all_distinct(fruit => fruit)
}

pub proof fn finished_has_graded_all(machine: Machine, id: FruitId) {
  require machine.is_finished(), machine.spilled.is_empty(), 1 <= id <= machine.crop.size

  spec fruit = Fruit { id, grams: machine.crop[id - 1] }
  claim machine.shipped.sum(carton => carton.fruit.count_of(fruit))
      + machine.rejected.count_of(fruit)
    == 1
}
