// The state that every controller rebuilds from the log. It reads no clock and no sensor: all that
// depends on timing reaches it as a Choice, so the same choices always give the same state.
part grader_terms

import ./belt { Outlet, Position, Weighing, bin_outlet, distance_to_gate }
import ./packing { Fruit, FruitId, Label, Lane, Packing }
import ./sizes { Sizes }

// What every node is told before the shift begins.
pub data Setup {
  sizes: Sizes,
  lanes: Lane,
  fill_time: Duration? = none,  // How long a carton has to fill, in place of the idle timer.
}

pub fn Setup.bin(self) -> Outlet { bin_outlet(@lanes) }

// What the leader saw happen next: which sensor spoke, or which timer ran out.
pub type Choice =
  | weighed(Weighing)
  | landed(FruitId)
  | carton_ready(Label)
  | carton_idle(label: Label, landed: Size)  // The timer was set when this many had landed in it.
  | carton_expired(Label)                    // Its time to fill is up.
  | took_over(node: Size, position: Position)

// When to tip a fruit, and the index of the choice that this rests on.
pub data Drop { position: Int, choice: Size }

// A fruit that has a carton, and hasn't been seen to land in it. It has no drop while it's left to
// go around, and gets a new one when it next crosses the scale.
pub data Rider { carton: Label, drop: Drop? }

// What a successor found on the belt.
pub data Takeover { node: Size, riders: Size, past_gate: Size }

pub type Grader {
  pub readonly setup: Setup,
  pub readonly packing: Packing = Packing(),
  pub readonly riders: Map<FruitId, Rider> = Map(),
  // The drops of the fruit that fits no size. A reject holds no place, so nobody needs to know
  // whether it landed. If it missed the bin's gate, its next weighing gives it another drop.
  pub readonly rejects: Map<FruitId, Drop> = Map(),
  pub readonly takeovers: List<Takeover> = [],
  // How many choices have been replayed.
  pub readonly applied: Size = 0,
}
  // A fruit is only sent to the carton that it was assigned, and that carton is still in its lane.
  claim every id, rider in @riders {
    @packing.assigned.get(id) == rider.carton and @packing.open.has(rider.carton)
  }
  // Each carton is packed to one of the shift's sizes.
  claim every _, carton in @packing.cartons {
    if carton.class is some(class) { @setup.sizes.classes.has(class) }
  }

pub fn Grader.new(take setup: Setup) -> Grader { Grader { setup } }

// Replays one choice. grader_terms.stet spells out each of these claims, in the same order.
pub fn Grader.apply(edit self, choice: Choice) {
  spec was = old self
  claim @applied == was.applied + 1 and identical(@setup, was.setup)

  // A fruit keeps its carton for good, and rides from when it's assigned until it lands.
  claim @keeps_assignments(was)
  claim @new_assignments_ride(was)
  claim @riders_stay_until_landed(was, choice)
  claim @landing_ends_the_ride(choice)
  claim @landed_fruit_never_rides(was)

  // A rider's drop is set by its weighing, and kept until it lands or has passed its gate.
  claim @weighing_sets_a_drop(was, choice)
  claim @only_weighing_sets_a_drop(was, choice)
  claim @keeps_other_drops(was, choice)

  // Just the fruit that fits no size is set to drop into the bin.
  claim @misfits_are_rejected(was, choice)
  claim @only_misfits_are_rejected(was, choice)
  claim @rejects_keep_their_drops(was, choice)

  // A carton takes weighed fruit from when it's reported until it's full or its timer runs out.
  claim @knows_the_reported_cartons(was, choice)
  claim @only_weighing_adds_fruit(was, choice)
  claim @cartons_are_open_until_finished(was, choice)
  claim @only_timers_cut_cartons_short(was, choice)
  claim @time_up_is_final(was, choice)

  // A takeover changes no carton, and lets fruit that has passed its gate go around.
  claim @takeover_keeps_cartons(was, choice)

  match choice {
    :weighed(weighing) => @weigh(weighing)
    :landed(id) => @land(id)
    :carton_ready(label) => @packing.add_carton(label)
    :carton_idle(label, landed) => @close_if_idle(label, landed)
    :carton_expired(label) => @expire(label)
    :took_over(node, position) => @take_over(node, position)
  }

  @applied += 1
}

// The only carton that this choice could close, or whose time it could end.
pub fn Grader.carton_at_stake(self, choice: Choice) -> Label? {
  match choice {
    :landed(id) => @riders.get(id)?.carton
    :carton_idle(label, _) | :carton_expired(label) => label
    :weighed(_) | :carton_ready(_) | :took_over(_, _) => none
  }
}

// Whether this carton has been started, and has no more fruit on the way to it.
pub fn Grader.has_all_landed(self, label: Label) -> Bool {
  carton = @packing.cartons.get(label) else return false
  not carton.fruit.is_empty() and not @riders.any((_, rider) => rider.carton == label)
}

// How many of this carton's fruit have been seen to land.
pub fn Grader.landed_in(self, label: Label) -> Size {
  @packing.cartons[label].fruit.count(fruit => not @riders.has(fruit.id))
}

fn Grader.weigh(edit self, weighing: Weighing) {
  id = weighing.fruit.id

  // The belt has come this far, so earlier drops are done with.
  @rejects.retain((_, drop) => drop.position > weighing.position)

  if @packing.assigned.get(id) is some(carton) {
    // If the fruit isn't riding, it has landed, and this reading came late.
    if @riders.has(id) {
      @riders[id] = Rider { carton, drop: @drop_at(carton.lane, weighing) }
    }
  } else if @setup.sizes.class_of(weighing.fruit.grams) is some(class) {
    // With no carton free, the fruit goes around and is weighed again.
    if @packing.assign(weighing.fruit, class) is some(carton) {
      @riders[id] = Rider { carton, drop: @drop_at(carton.lane, weighing) }
    }
  } else {
    @rejects[id] = @drop_at(@setup.bin(), weighing)
  }
}

fn Grader.drop_at(self, outlet: Outlet, weighing: Weighing) -> Drop {
  Drop { position: weighing.reaches_gate_at(outlet), choice: @applied }
}

fn Grader.land(edit self, id: FruitId) {
  rider = @riders.swap_remove(id) else return
  if not @packing.cartons[rider.carton].takes_more() and @has_all_landed(rider.carton) {
    @packing.close(rider.carton)
  }
}

// A fruit keeps its carton, so one that has fruit on the way is closed by the last landing instead.
fn Grader.expire(edit self, label: Label) {
  if @has_all_landed(label) { @packing.close(label) } else { @packing.expire(label) }
}

// A landing only resets the timer once it's committed, so a timer can run out with a later landing
// ahead of it in the log. That timer is out of date.
fn Grader.close_if_idle(edit self, label: Label, landed: Size) {
  if @has_all_landed(label) and @packing.cartons[label].fruit.size == landed {
    @packing.close(label)
  }
}

// A successor can't tell whether a fruit that has passed its gate was tipped, so the fruit keeps
// its place. Either its lane reports it, or it comes around to the scale again.
fn Grader.take_over(edit self, node: Size, position: Position) {
  claim every id, rider in @riders {
    if rider.drop is some(drop) { drop.position > position and (old @riders).get(id) == rider }
  }

  claim every id, rider in old @riders {
    (rider.drop is some(drop) and drop.position <= position) or @riders.get(id) == rider
  }

  for _, edit rider in @riders {
    if rider.drop is some(drop) and drop.position <= position { rider.drop = none }
  }

  past_gate = @riders.count((_, rider) => rider.drop is none)
  @takeovers.push(Takeover { node, riders: @riders.size, past_gate })
}
