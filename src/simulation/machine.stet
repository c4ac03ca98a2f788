// The grading machine. It knows nothing of sizes, counts or leaders, and does what any controller
// tells it, so a wrong command ends up as a wrong carton.
part machine_terms

import random
import ../belt { Outlet, Position, Weighing, bin_outlet, cup_count, distance_to_gate }
import ../packing { Fruit, FruitId, Label, Lane }
import ../signals { Command, Gate, Reading }
import ../sizes { Grams, SizeClass, Sizes }

const percent_of_cups_fed = 70
const cups_before_feeding = 20  // This gives the controllers time to elect a leader.
const cups_to_change_carton = 20
const cups_between_lane_readings = 10

// A real carton, and the fruit that has dropped into it.
pub data PackedCarton { label: Label, fruit: List<Fruit> = [] }

// A carton goes by the size of its first fruit. It only ships without one if a rule was broken.
pub fn PackedCarton.class(self, sizes: Sizes) -> SizeClass? {
  sizes.class_of((try @fruit.first()).grams)
}

pub fn PackedCarton.is_full(self, sizes: Sizes) -> Bool {
  @class(sizes) is some(class) and @fruit.size >= class.count
}

// A lane has no carton until the belt reaches `ready_at`.
data Chute { carton: PackedCarton, ready_at: Position }

pub type Machine {
  pub readonly position: Position = 0,
  // How many fruit have left the hopper. They're numbered from 1.
  pub readonly fed: Size = 0,
  pub readonly shipped: List<PackedCarton> = [],
  // What's in the reject bin, in order of landing.
  pub readonly rejected: List<Fruit> = [],
  // Fruit that was tipped into a lane with no carton.
  pub readonly spilled: List<Fruit> = [],
  // How many times a fruit has passed every gate and come back to the scale.
  pub readonly laps: Size = 0,
  pub readonly crop: List<Grams>,
  cups: List<Fruit?>,
  chutes: List<Chute>,
  pub readonly armed: List<Gate> = [],
  rng: random.Rng,
}
  // The belt is long enough for its lanes, which are numbered from 1.
  claim @chutes.size <= 255 and @cups.size == cup_count(Lane(@chutes.size))
  claim every at, chute in @chutes {
    chute.carton.label.lane == at + 1 and chute.carton.label.number >= 1
  }
  // Each fruit that has been fed is in exactly one place, and there's no other fruit.
  claim @fed <= @crop.size
  claim every fruit: Fruit {
    @places_of(fruit) == if @has_fed(fruit) { 1 } else { 0 }
  }

pub fn Machine.new(take crop: List<Grams>, lanes: Lane, take rng: random.Rng) -> Machine {
  claim result.is_unused() and result.crop == old crop and result.bin() == bin_outlet(lanes)

  var chutes = List<Chute>()
  for lane in 1..=lanes {
    chutes.push(Chute { carton: PackedCarton { label: Label { lane, number: 1 } }, ready_at: 0 })
  }

  Machine { crop, cups: List.filled(cup_count(lanes), none), chutes, rng }
}

pub fn Machine.bin(self) -> Outlet { bin_outlet(Lane(@chutes.size)) }

// The cartons that have fruit in them and are still in their lanes.
pub fn Machine.unshipped(self) -> List<PackedCarton> {
  @chutes.map(chute => chute.carton).filter(carton => not carton.fruit.is_empty())
}

// The fruit that's neither shipped nor rejected: in the hopper, on the belt, in a lane or spilled.
pub fn Machine.ungraded(self) -> List<Fruit> {
  claim every fruit: Fruit {
    result.count_of(fruit)
        + @shipped.sum(carton => carton.fruit.count_of(fruit))
        + @rejected.count_of(fruit)
      == if @is_in_crop(fruit) { 1 } else { 0 }
  }

  carried = @cups.filter_map(cup => cup)
  in_lanes = @chutes.flat_map(chute => chute.carton.fruit)
  prove every fruit: Fruit { carried.count_of(fruit) == @cups.count(cup => cup == fruit) }
  prove every fruit: Fruit {
    in_lanes.count_of(fruit) == @chutes.sum(chute => chute.carton.fruit.count_of(fruit))
  }

  @in_hopper() + carried + in_lanes + @spilled
}

fn Machine.in_hopper(self) -> List<Fruit> {
  claim every fruit: Fruit {
    result.count_of(fruit) == if @is_in_crop(fruit) and fruit.id > @fed { 1 } else { 0 }
  }

  var waiting = List<Fruit>()
  for at in @fed..@crop.size { waiting.push(Fruit { id: at + 1, grams: @crop[at] }) }

  waiting
}

pub fn Machine.on_belt(self) -> Size { @cups.count(cup => cup is not none) }

pub fn Machine.is_finished(self) -> Bool {
  @fed == @crop.size and @on_belt() == 0 and @unshipped().is_empty()
}

pub fn Machine.obey(edit self, command: Command) {
  claim @has_obeyed(old self, command)

  match command {
    :fire(gate) => if gate.position > @position { @armed.push(gate) }
    :eject(label) => {
      edit chute = @chutes[label.lane - 1]
      if chute.carton.label != label { return }
      next = PackedCarton { label: Label { ..label, number: label.number + 1 } }
      @shipped.push(replace(edit chute.carton, next))
      chute.ready_at = @position + cups_to_change_carton
    }
  }
}

// Moves the belt on by one cup, and returns what the sensors say.
pub fn Machine.advance(edit self) -> List<Reading> {
  claim @position == old @position + 1 and @follows(old self)
  claim @has_tipped(old self, @position)
  claim every reading in result { @confirms(reading) }

  // A fruit that's still in its cup after a lap is weighed again.
  claim if (old self).in_cup(@position) is some(fruit) {
    result.has(:weighed(Weighing { fruit, position: @position }))
  }

  @position += 1
  var readings: List<Reading> = [:belt_at(@position)]
  if @load_scale() is some(fruit) {
    readings.push(:weighed(Weighing { fruit, position: @position }))
  }

  fired = @fire_gates()
  for chute in @chutes {
    waited = @position - chute.ready_at
    if waited >= 0
        and (waited % cups_between_lane_readings == 0 or fired.has(chute.carton.label.lane)) {
      proof packed_is_off_the_belt(self, chute)
      readings.push(:lane(chute.carton.label, chute.carton.fruit.map(fruit => fruit.id)))
    }
  }

  readings
}

fn Machine.cup_at(self, distance_from_scale: Size) -> Size {
  (@position - distance_from_scale).floor_mod(@cups.size)
}

fn Machine.is_feeding(self) -> Bool { @position >= cups_before_feeding and @fed < @crop.size }

// Returns the fruit that's on the scale, after the hopper has had its chance at an empty cup.
fn Machine.load_scale(edit self) -> Fruit? {
  cup = @cup_at(0)
  if @cups[cup] is not none {
    @laps += 1
  } else if @is_feeding() and @rng.below(100) < percent_of_cups_fed {
    @cups[cup] = Fruit { id: @fed + 1, grams: @crop[@fed] }
    @fed += 1
  }

  @cups[cup]
}

// Tips whatever is over each gate that's due, and returns those gates' outlets.
fn Machine.fire_gates(edit self) -> List<Outlet> {
  claim @has_tipped(old self, @position) and @has_only_emptied(old self)

  bin = @bin()
  outlets = @armed.filter(gate => gate.position == @position).map(gate => gate.outlet)
  @armed.retain(gate => gate.position > @position)
  for outlet in outlets {
    invariant @has_tipped(old self, @position) and @has_only_emptied(old self)
    invariant every fruit: Fruit { @places_of(fruit) == (old self).places_of(fruit) }

    cup = @cup_at(distance_to_gate(outlet))
    fruit = @cups[cup].take() else continue
    if outlet == bin {
      @rejected.push(fruit)
      continue
    }

    edit chute = @chutes[outlet - 1]
    if chute.ready_at <= @position { chute.carton.fruit.push(fruit) } else { @spilled.push(fruit) }
  }

  outlets
}
