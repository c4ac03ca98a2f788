// The terms in which claims describe a grader. Most say what replaying one choice promises, and
// compare the grader with how it `was` before that.
part of grader

// Whether this choice is the weighing that puts this fruit over the outlet's gate at this position.
pub spec fn calls_for(choice: Choice, id: FruitId, outlet: Outlet, position: Int) -> Bool {
  choice is :weighed(weighing)
    and weighing.fruit.id == id
    and position == weighing.position + distance_to_gate(outlet)
}

// Whether this choice is the weighing of a fruit that fits no size.
pub spec fn is_reject(choice: Choice, sizes: Sizes) -> Bool {
  choice is :weighed(weighing) and sizes.class_of(weighing.fruit.grams) is none
}

// Assignments and riders

// No choice, not even a takeover, gives a fruit a different carton.
spec fn Grader.keeps_assignments(self, was: Grader) -> Bool {
  every id, label in was.packing.assigned { @packing.assigned.get(id) == label }
}

// A fruit that has just been given a carton is riding to it.
spec fn Grader.new_assignments_ride(self, was: Grader) -> Bool {
  every id, _ in @packing.assigned { was.packing.assigned.has(id) or @riders.has(id) }
}

// A rider stays on the belt until it's seen to land.
spec fn Grader.riders_stay_until_landed(self, was: Grader, choice: Choice) -> Bool {
  every id, _ in was.riders { @riders.has(id) or choice == :landed(id) }
}

// A fruit that's seen to land is no longer riding.
spec fn Grader.landing_ends_the_ride(self, choice: Choice) -> Bool {
  if choice is :landed(id) { not @riders.has(id) }
}

// A fruit that has landed never rides again.
spec fn Grader.landed_fruit_never_rides(self, was: Grader) -> Bool {
  every id, _ in was.packing.assigned { was.riders.has(id) or not @riders.has(id) }
}

// Riders' drops

// A weighing gives a new fruit a carton if there's room, and sets its drop. It also sets a new drop
// for a fruit that has come around.
spec fn Grader.weighing_sets_a_drop(self, was: Grader, choice: Choice) -> Bool {
  if choice is :weighed(weighing) and was.can_place(weighing.fruit) { @will_drop(weighing) }
}

// Whether the fruit has come around for its carton, or is new and there's room for it.
pub spec fn Grader.can_place(self, fruit: Fruit) -> Bool {
  @riders.has(fruit.id)
    or (not @packing.assigned.has(fruit.id)
      and @setup.sizes.class_of(fruit.grams) is some(class)
      and @packing.has_room_for(class))
}

// Whether the fruit is set to drop into its carton, at the moment that this weighing calls for.
pub spec fn Grader.will_drop(self, weighing: Weighing) -> Bool {
  @riders.get(weighing.fruit.id) is some(rider)
    and rider.drop is some(drop)
    and drop.position == weighing.position + distance_to_gate(rider.carton.lane)
}

// A rider's drop is only ever set by a weighing of that fruit.
spec fn Grader.only_weighing_sets_a_drop(self, was: Grader, choice: Choice) -> Bool {
  every id, rider in @riders {
    if rider.drop is some(drop) {
      was.riders.get(id) == rider
        or (drop.choice == was.applied and calls_for(choice, id, rider.carton.lane, drop.position))
    }
  }
}

// A rider keeps its drop through every choice that doesn't affect it.
spec fn Grader.keeps_other_drops(self, was: Grader, choice: Choice) -> Bool {
  every id, rider in was.riders { affects(choice, id, rider) or @riders.get(id) == rider }
}

// Whether this choice may change a rider's drop: it's news of that fruit, or a takeover that finds
// it past its gate.
spec fn affects(choice: Choice, id: FruitId, rider: Rider) -> Bool {
  match choice {
    :weighed(weighing) => weighing.fruit.id == id
    :landed(landed) => landed == id
    :took_over(_, position) => rider.drop is some(drop) and drop.position <= position
    :carton_ready(_) | :carton_idle(_, _) | :carton_expired(_) => false
  }
}

// Rejects

// A fruit that has no carton and fits no size is set to drop into the bin each time that it's
// weighed, whatever the lanes hold, and takes none of them.
spec fn Grader.misfits_are_rejected(self, was: Grader, choice: Choice) -> Bool {
  if choice is :weighed(weighing)
      and is_reject(choice, @setup.sizes)
      and not was.packing.assigned.has(weighing.fruit.id) {
    @rejects.get(weighing.fruit.id)?.position == weighing.position + distance_to_gate(@setup.bin())
      and identical(@packing, was.packing)
      and identical(@riders, was.riders)
  }
}

// A fruit is only set to drop into the bin by its own weighing, and only if it fits no size.
spec fn Grader.only_misfits_are_rejected(self, was: Grader, choice: Choice) -> Bool {
  every id, drop in @rejects {
    was.rejects.get(id) == drop
      or (drop.choice == was.applied
        and is_reject(choice, @setup.sizes)
        and calls_for(choice, id, @setup.bin(), drop.position))
  }
}

// A reject keeps its drop, even through a takeover, until it's weighed again or the belt is past.
spec fn Grader.rejects_keep_their_drops(self, was: Grader, choice: Choice) -> Bool {
  every id, drop in was.rejects {
    @rejects.get(id) == drop
      or (choice is :weighed(weighing)
        and (weighing.fruit.id == id or weighing.position >= drop.position))
  }
}

// Cartons

// A carton is known from when it's first reported, and is never forgotten.
spec fn Grader.knows_the_reported_cartons(self, was: Grader, choice: Choice) -> Bool {
  every label: Label {
    @packing.cartons.has(label)
      == (was.packing.cartons.has(label) or choice == :carton_ready(label))
  }
}

// A fruit is only added to a carton by its own weighing.
spec fn Grader.only_weighing_adds_fruit(self, was: Grader, choice: Choice) -> Bool {
  every label, carton in @packing.cartons {
    every fruit in carton.fruit {
      (was.packing.cartons.get(label) is some(earlier) and earlier.fruit.has(fruit))
        or (choice is :weighed(weighing) and weighing.fruit == fruit)
    }
  }
}

// A carton is open from when it's first reported until it's finished, and never again.
spec fn Grader.cartons_are_open_until_finished(self, was: Grader, choice: Choice) -> Bool {
  every label: Label {
    @packing.open.has(label)
      == if was.packing.cartons.has(label) {
        was.packing.open.has(label) and not was.is_finished_by(label, choice)
      } else {
        choice == :carton_ready(label)
      }
  }
}

// Whether this choice finishes the carton: it's the landing of its last fruit, once it's full or
// out of time, or the end of its time with no fruit on the way, or an idle timer that was set after
// all of its fruit had landed.
spec fn Grader.is_finished_by(self, label: Label, choice: Choice) -> Bool {
  class = @packing.cartons.get(label)?.class else return false
  match choice {
    :landed(last) => @riders.get(last)?.carton == label
      and (@packing.cartons[label].fruit.size == class.count or @packing.cartons[label].is_expired)
      and every id, rider in @riders { id == last or rider.carton != label }
    :carton_idle(idle, landed) => idle == label
      and @packing.cartons[label].fruit.size == landed
      and every _, rider in @riders { rider.carton != label }
    :carton_expired(expired) => expired == label
      and every _, rider in @riders { rider.carton != label }
    else => false
  }
}

// Only a timer's choice cuts a carton short, whatever other fruit needs its lane.
spec fn Grader.only_timers_cut_cartons_short(self, was: Grader, choice: Choice) -> Bool {
  every label, carton in @packing.cartons {
    if was.packing.has_time_left(label) and not @packing.has_time_left(label) {
      carton.fruit.size == carton.class?.count
        or choice == :carton_expired(label)
        or (choice is :carton_idle(idle, _) and idle == label)
    }
  }
}

// Once a started carton's time is up, it gets no more time and no more fruit.
spec fn Grader.time_up_is_final(self, was: Grader, choice: Choice) -> Bool {
  every label, earlier in was.packing.cartons {
    if not was.packing.has_time_left(label)
        or (choice == :carton_expired(label) and not earlier.fruit.is_empty()) {
      not @packing.has_time_left(label) and @packing.cartons.get(label)?.fruit == earlier.fruit
    }
  }
}

// Takeovers

// A takeover leaves every carton as it was, and lets fruit that has passed its gate go around.
spec fn Grader.takeover_keeps_cartons(self, was: Grader, choice: Choice) -> Bool {
  if choice is :took_over(_, position) {
    identical(@packing, was.packing) and every _, rider in @riders {
      if rider.drop is some(drop) { drop.position > position }
    }
  }
}
