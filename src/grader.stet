// The state that every controller rebuilds from the log. It reads no clock and no sensor: all that
// depends on timing reaches it as a Choice, so the same choices always give the same state.
import ./belt { Outlet, Position, Weighing, bin_outlet, distance_to_gate }
import ./packing { Fruit, FruitId, Label, Lane, Packing }
import ./sizes { Sizes }

// What every node is told before the shift begins.
pub data Setup {
  sizes: Sizes,
  lanes: Lane,
  fill_time: Duration? = none,  // How long a carton has to fill, in place of the idle timer.
}

pub fn Setup.bin(self) -> Outlet { bin_outlet(@lanes) }

// What the leader saw happen next: which sensor spoke, or which timer ran out.
pub type Choice =
  | weighed(Weighing)
  | landed(FruitId)
  | carton_ready(Label)
  | carton_idle(label: Label, landed: Size)  // The timer was set when this many had landed in it.
  | carton_expired(Label)                    // Its time to fill is up.
  | took_over(node: Size, position: Position)

// When to tip a fruit, and the index of the choice that this rests on.
pub data Drop { position: Int, choice: Size }

// A fruit that has a carton, and hasn't been seen to land in it. It has no drop while it's left to
// go around, and gets a new one when it next crosses the scale.
pub data Rider { carton: Label, drop: Drop? }

// What a successor found on the belt.
pub data Takeover { node: Size, riders: Size, past_gate: Size }

pub type Grader {
  pub readonly setup: Setup,
  pub readonly packing: Packing = Packing(),
  pub readonly riders: Map<FruitId, Rider> = Map(),
  // The drops of the fruit that fits no size. A reject holds no place, so nobody needs to know
  // whether it landed. If it missed the bin's gate, its next weighing gives it another drop.
  pub readonly rejects: Map<FruitId, Drop> = Map(),
  pub readonly takeovers: List<Takeover> = [],
  // How many choices have been replayed.
  pub readonly applied: Size = 0,
}
  // A fruit is only sent to the carton that it was assigned, and that carton is still in its lane.
  claim every id, rider in @riders {
    @packing.assigned.get(id) == rider.carton and @packing.open.has(rider.carton)
  }
  // Each carton is packed to one of the shift's sizes.
  claim every _, carton in @packing.cartons {
    if carton.class is some(class) { @setup.sizes.classes.has(class) }
  }

// Whether this choice is the weighing that puts this fruit over the outlet's gate at this position.
pub spec fn calls_for(choice: Choice, id: FruitId, outlet: Outlet, position: Int) -> Bool {
  choice is :weighed(weighing)
    and weighing.fruit.id == id
    and position == weighing.position + distance_to_gate(outlet)
}

// Whether this choice is the weighing of a fruit that fits no size.
pub spec fn is_reject(choice: Choice, sizes: Sizes) -> Bool {
  choice is :weighed(weighing) and sizes.class_of(weighing.fruit.grams) is none
}

// Whether the fruit is set to drop into its carton, at the moment that this weighing calls for.
pub spec fn Grader.will_drop(self, weighing: Weighing) -> Bool {
  @riders.get(weighing.fruit.id) is some(rider)
    and rider.drop is some(drop)
    and drop.position == weighing.position + distance_to_gate(rider.carton.lane)
}

// Whether the fruit has come around for its carton, or is new and there's room for it.
pub spec fn Grader.can_place(self, fruit: Fruit) -> Bool {
  @riders.has(fruit.id)
    or (not @packing.assigned.has(fruit.id)
      and @setup.sizes.class_of(fruit.grams) is some(class)
      and @packing.has_room_for(class))
}

// Whether this choice may change a rider's drop: it's news of that fruit, or a takeover that finds
// it past its gate.
spec fn affects(choice: Choice, id: FruitId, rider: Rider) -> Bool {
  match choice {
    :weighed(weighing) => weighing.fruit.id == id
    :landed(landed) => landed == id
    :took_over(_, position) => rider.drop is some(drop) and drop.position <= position
    :carton_ready(_) | :carton_idle(_, _) | :carton_expired(_) => false
  }
}

// Whether this choice finishes the carton: it's the landing of its last fruit, once it's full or
// out of time, or the end of its time with no fruit on the way, or an idle timer that was set after
// all of its fruit had landed.
spec fn Grader.is_finished_by(self, label: Label, choice: Choice) -> Bool {
  class = @packing.cartons.get(label)?.class else return false
  match choice {
    :landed(last) => @riders.get(last)?.carton == label
      and (@packing.cartons[label].fruit.size == class.count or @packing.cartons[label].is_expired)
      and every id, rider in @riders { id == last or rider.carton != label }
    :carton_idle(idle, landed) => idle == label
      and @packing.cartons[label].fruit.size == landed
      and every _, rider in @riders { rider.carton != label }
    :carton_expired(expired) => expired == label
      and every _, rider in @riders { rider.carton != label }
    else => false
  }
}

pub fn Grader.new(take setup: Setup) -> Grader { Grader { setup } }

pub fn Grader.apply(edit self, choice: Choice) {
  claim @applied == old @applied + 1 and identical(@setup, old @setup)

  // No choice, not even a takeover, gives a fruit a different carton.
  claim every id, label in old @packing.assigned { @packing.assigned.get(id) == label }

  // A fruit stays on the belt until it's seen to land.
  claim every id, _ in old @riders { @riders.has(id) or choice == :landed(id) }

  // One that has landed never rides again.
  claim every id, _ in old @packing.assigned { (old @riders).has(id) or not @riders.has(id) }

  // A drop is only ever set by a weighing of that fruit.
  claim every id, rider in @riders {
    if rider.drop is some(drop) {
      (old @riders).get(id) == rider
        or (drop.choice == old @applied and calls_for(choice, id, rider.carton.lane, drop.position))
    }
  }

  // A weighing gives a new fruit a carton if there's room, and sets its drop. It also sets a new
  // drop for a fruit that has come around.
  claim if choice is :weighed(weighing) and (old self).can_place(weighing.fruit) {
    @will_drop(weighing)
  }

  // Nothing else makes a fruit miss its drop.
  claim every id, rider in old @riders { affects(choice, id, rider) or @riders.get(id) == rider }

  // A fruit that has no carton and fits no size is set to drop into the bin each time that it's
  // weighed, whatever the lanes hold, and takes none of them.
  claim if choice is :weighed(weighing)
      and is_reject(choice, @setup.sizes)
      and not (old @packing.assigned).has(weighing.fruit.id) {
    @rejects.get(weighing.fruit.id)?.position == weighing.position + distance_to_gate(@setup.bin())
      and identical(@packing, old @packing)
      and identical(@riders, old @riders)
  }

  // No other fruit is.
  claim every id, drop in @rejects {
    (old @rejects).get(id) == drop
      or (drop.choice == old @applied
        and is_reject(choice, @setup.sizes)
        and calls_for(choice, id, @setup.bin(), drop.position))
  }

  // A reject keeps its drop, even through a takeover, until it's weighed again or the belt is past.
  claim every id, drop in old @rejects {
    @rejects.get(id) == drop
      or (choice is :weighed(weighing)
        and (weighing.fruit.id == id or weighing.position >= drop.position))
  }

  // A takeover leaves every carton as it was, and lets fruit that has passed its gate go around.
  claim if choice is :took_over(_, position) {
    identical(@packing, old @packing) and every _, rider in @riders {
      if rider.drop is some(drop) { drop.position > position }
    }
  }

  claim if choice is :landed(id) { not @riders.has(id) }

  // Only a weighing adds a fruit to a carton, and the fruit then rides.
  claim every label, carton in @packing.cartons {
    every fruit in carton.fruit {
      ((old @packing.cartons).get(label) is some(was) and was.fruit.has(fruit))
        or (choice is :weighed(weighing) and weighing.fruit == fruit)
    }
  }

  claim every id, _ in @packing.assigned { (old @packing.assigned).has(id) or @riders.has(id) }

  // A carton is open from when it's first reported until it's finished, and never again.
  claim every label: Label {
    @packing.cartons.has(label)
      == ((old @packing.cartons).has(label) or choice == :carton_ready(label))
  }

  claim every label: Label {
    @packing.open.has(label)
      == if (old @packing.cartons).has(label) {
        (old @packing.open).has(label) and not (old self).is_finished_by(label, choice)
      } else {
        choice == :carton_ready(label)
      }
  }

  // Only a timer's choice cuts a carton short, whatever other fruit needs its lane.
  claim every label, carton in @packing.cartons {
    if (old @packing).has_time_left(label) and not @packing.has_time_left(label) {
      carton.fruit.size == carton.class?.count
        or choice == :carton_expired(label)
        or (choice is :carton_idle(idle, _) and idle == label)
    }
  }

  // Once a started carton's time is up, it gets no more time and no more fruit.
  claim every label, was in old @packing.cartons {
    if not (old @packing).has_time_left(label)
        or (choice == :carton_expired(label) and not was.fruit.is_empty()) {
      not @packing.has_time_left(label) and @packing.cartons.get(label)?.fruit == was.fruit
    }
  }

  match choice {
    :weighed(weighing) => @weigh(weighing)
    :landed(id) => @land(id)
    :carton_ready(label) => @packing.add_carton(label)
    :carton_idle(label, landed) => @close_if_idle(label, landed)
    :carton_expired(label) => @expire(label)
    :took_over(node, position) => @take_over(node, position)
  }

  @applied += 1
}

// The only carton that this choice could close, or whose time it could end.
pub fn Grader.carton_at_stake(self, choice: Choice) -> Label? {
  match choice {
    :landed(id) => @riders.get(id)?.carton
    :carton_idle(label, _) | :carton_expired(label) => label
    :weighed(_) | :carton_ready(_) | :took_over(_, _) => none
  }
}

// Whether this carton has been started, and has no more fruit on the way to it.
pub fn Grader.has_all_landed(self, label: Label) -> Bool {
  carton = @packing.cartons.get(label) else return false
  not carton.fruit.is_empty() and not @riders.any((_, rider) => rider.carton == label)
}

// How many of this carton's fruit have been seen to land.
pub fn Grader.landed_in(self, label: Label) -> Size {
  @packing.cartons[label].fruit.count(fruit => not @riders.has(fruit.id))
}

fn Grader.weigh(edit self, weighing: Weighing) {
  id = weighing.fruit.id

  // The belt has come this far, so earlier drops are done with.
  @rejects.retain((_, drop) => drop.position > weighing.position)

  if @packing.assigned.get(id) is some(carton) {
    // If the fruit isn't riding, it has landed, and this reading came late.
    if @riders.has(id) {
      @riders[id] = Rider { carton, drop: @drop_at(carton.lane, weighing) }
    }
  } else if @setup.sizes.class_of(weighing.fruit.grams) is some(class) {
    // With no carton free, the fruit goes around and is weighed again.
    if @packing.assign(weighing.fruit, class) is some(carton) {
      @riders[id] = Rider { carton, drop: @drop_at(carton.lane, weighing) }
    }
  } else {
    @rejects[id] = @drop_at(@setup.bin(), weighing)
  }
}

fn Grader.drop_at(self, outlet: Outlet, weighing: Weighing) -> Drop {
  Drop { position: weighing.reaches_gate_at(outlet), choice: @applied }
}

fn Grader.land(edit self, id: FruitId) {
  rider = @riders.swap_remove(id) else return
  if not @packing.cartons[rider.carton].takes_more() and @has_all_landed(rider.carton) {
    @packing.close(rider.carton)
  }
}

// A fruit keeps its carton, so one that has fruit on the way is closed by the last landing instead.
fn Grader.expire(edit self, label: Label) {
  if @has_all_landed(label) { @packing.close(label) } else { @packing.expire(label) }
}

// A landing only resets the timer once it's committed, so a timer can run out with a later landing
// ahead of it in the log. That timer is out of date.
fn Grader.close_if_idle(edit self, label: Label, landed: Size) {
  if @has_all_landed(label) and @packing.cartons[label].fruit.size == landed {
    @packing.close(label)
  }
}

// A successor can't tell whether a fruit that has passed its gate was tipped, so the fruit keeps
// its place. Either its lane reports it, or it comes around to the scale again.
fn Grader.take_over(edit self, node: Size, position: Position) {
  claim every id, rider in @riders {
    if rider.drop is some(drop) { drop.position > position and (old @riders).get(id) == rider }
  }

  claim every id, rider in old @riders {
    (rider.drop is some(drop) and drop.position <= position) or @riders.get(id) == rider
  }

  for _, edit rider in @riders {
    if rider.drop is some(drop) and drop.position <= position { rider.drop = none }
  }

  past_gate = @riders.count((_, rider) => rider.drop is none)
  @takeovers.push(Takeover { node, riders: @riders.size, past_gate })
}
