// The state that every controller rebuilds from the log. It reads no clock and no sensor: all that
// depends on timing reaches it as a Choice, so the same choices always give the same state.
import ./belt { Position, Weighing, distance_to_gate }
import ./packing { FruitId, Label, Lane, Packing }

// What the leader saw happen next: which sensor spoke, or which timer ran out.
pub type Choice =
  | weighed(Weighing)
  | landed(FruitId)
  | carton_ready(Label)
  | carton_idle(Label)
  | took_over(node: Size, position: Position)

// When to tip a fruit, and the index of the choice that this rests on.
pub data Drop { position: Int, choice: Size }

// A fruit that has a carton, and hasn't been seen to land in it. It has no drop while it's left to
// go around, and gets a new one when it next crosses the scale.
pub data Rider { carton: Label, drop: Drop? }

// What a successor found on the belt.
pub data Takeover { node: Size, riders: Size, past_gate: Size }

pub type Grader {
  pub readonly packing: Packing = Packing(),
  pub readonly riders: Map<FruitId, Rider> = Map(),
  pub readonly takeovers: List<Takeover> = [],
  // How many choices have been replayed.
  pub readonly applied: Size = 0,
}
  // A fruit is only sent to the carton that it was assigned, and that carton is still in its lane.
  claim every id, rider in @riders {
    @packing.assigned.get(id) == rider.carton and @packing.open.has(rider.carton)
  }

// Whether this choice is the weighing that puts this fruit over the lane's gate at this position.
pub spec fn calls_for(choice: Choice, id: FruitId, lane: Lane, position: Int) -> Bool {
  choice is :weighed(weighing)
    and weighing.fruit.id == id
    and position == weighing.position + distance_to_gate(lane)
}

pub fn Grader.new() -> Grader { Grader {} }

pub fn Grader.apply(edit self, choice: Choice) {
  claim @applied == old @applied + 1

  // No choice, not even a takeover, gives a fruit a different carton.
  claim every id, label in old @packing.assigned { @packing.assigned.get(id) == label }

  // A fruit stays on the belt until it's seen to land.
  claim every id, _ in old @riders { @riders.has(id) or choice == :landed(id) }

  // A drop is only ever set by a weighing of that fruit.
  claim every id, rider in @riders {
    if rider.drop is some(drop) {
      (old @riders).get(id) == rider
        or (drop.choice == old @applied and calls_for(choice, id, rider.carton.lane, drop.position))
    }
  }

  match choice {
    :weighed(weighing) => @weigh(weighing)
    :landed(id) => @land(id)
    :carton_ready(label) => @packing.add_carton(label)
    :carton_idle(label) => if @is_waiting(label) { @packing.close(label) }
    :took_over(node, position) => @take_over(node, position)
  }

  @applied += 1
}

// Whether this carton has been started, and has no more fruit on the way to it.
pub fn Grader.is_waiting(self, label: Label) -> Bool {
  carton = @packing.cartons.get(label) else return false
  not carton.fruit.is_empty() and not @riders.any((_, rider) => rider.carton == label)
}

fn Grader.weigh(edit self, weighing: Weighing) {
  id = weighing.fruit.id

  // If the fruit has a carton but isn't riding, it has landed, and this reading came late.
  if @packing.assigned.has(id) and not @riders.has(id) { return }

  // With no carton free, the fruit goes around and is weighed again.
  carton = (@packing.assigned.get(id) else @packing.assign(weighing.fruit)) else return
  drop = Drop { position: weighing.reaches_gate_at(carton.lane), choice: @applied }
  @riders[id] = Rider { carton, drop }
}

fn Grader.land(edit self, id: FruitId) {
  rider = @riders.swap_remove(id) else return
  if @packing.cartons[rider.carton].is_full() and @is_waiting(rider.carton) {
    @packing.close(rider.carton)
  }
}

// A successor can't tell whether a fruit that has passed its gate was tipped, so the fruit keeps
// its place. Either its lane reports it, or it comes around to the scale again.
fn Grader.take_over(edit self, node: Size, position: Position) {
  claim every id, rider in @riders {
    if rider.drop is some(drop) { drop.position > position and (old @riders).get(id) == rider }
  }

  for _, edit rider in @riders {
    if rider.drop is some(drop) and drop.position <= position { rider.drop = none }
  }

  past_gate = @riders.count((_, rider) => rider.drop is none)
  @takeovers.push(Takeover { node, riders: @riders.size, past_gate })
}
