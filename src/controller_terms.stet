// The terms in which claims describe a controller.
part of controller

// The result is optional so that proofs needn't know that `apply` returns.
fn after(take grader: Grader, choice: Choice) -> Grader? {
  grader.apply(choice)
  grader
}

pub spec fn replayed(setup: Setup, log: [Entry], count: Int) -> Grader? {
  if count <= 0 { return Grader(setup) }
  after(try replayed(setup, log, count - 1), (try log.get(count - 1)).choice)
}

// Nodes that have replayed the same choices are in identical states.
pub proof fn same_choices_same_state(a: Controller, b: Controller) {
  require identical(a.grader.setup, b.grader.setup), a.grader.applied == b.grader.applied
  require every at in 0..a.grader.applied { a.replica.log[at] == b.replica.log[at] }

  claim identical(a.grader, b.grader)

  replays_match(a, b, a.grader.applied)
}

pub proof fn replays_match(a: Controller, b: Controller, count: Int) {
  require identical(a.grader.setup, b.grader.setup),
    count <= a.replica.log.size,
    count <= b.replica.log.size
  require every at in 0..count { a.replica.log[at] == b.replica.log[at] }
  claim identical(
    replayed(a.grader.setup, a.replica.log, count),
    replayed(b.grader.setup, b.replica.log, count),
  )

  if count > 0 { replays_match(a, b, count - 1) }
}

spec fn drops_are_logged(grader: Grader, log: [Entry]) -> Bool {
  (every id, rider in grader.riders {
    if rider.drop is some(drop) {
      drop.choice < grader.applied <= log.size
        and calls_for(log[drop.choice].choice, id, rider.carton.lane, drop.position)
    }
  })
    and every id, drop in grader.rejects {
      drop.choice < grader.applied <= log.size
        and is_reject(log[drop.choice].choice, grader.setup.sizes)
        and calls_for(log[drop.choice].choice, id, grader.setup.bin(), drop.position)
    }
}

// The gate is fired for a committed choice, and tips that choice's fruit into its own carton's
// lane, or into the bin if it fits no size.
pub spec fn Controller.may_fire(self, gate: Gate) -> Bool {
  gate.choice < @replica.committed
    and @replica.log[gate.choice].choice is :weighed(weighing)
    and gate.position == weighing.position + distance_to_gate(gate.outlet)
    and ((gate.outlet == @grader.setup.bin()
        and @grader.setup.sizes.class_of(weighing.fruit.grams) is none)
      or (@grader.packing.assigned.get(weighing.fruit.id) is some(carton)
        and carton.lane == gate.outlet
        and @grader.packing.open.has(carton)))
}

// The carton has been closed, and no fruit is on its way to it.
spec fn Controller.may_eject(self, carton: Label) -> Bool {
  @grader.packing.cartons.has(carton)
    and not @grader.packing.open.has(carton)
    and every _, rider in @grader.riders { rider.carton != carton }
}

pub spec fn Controller.may_send(self, command: Command) -> Bool {
  match command {
    :fire(gate) => @may_fire(gate)
    :eject(carton) => @may_eject(carton)
  }
}

// The node has replayed all that it knows to be committed.
pub spec fn Controller.is_caught_up(self) -> Bool { @grader.applied == @replica.committed }

// The node has the setup that it had, and hasn't fallen behind with its replay.
spec fn Controller.keeps_up_with(self, was: Controller) -> Bool {
  identical(@grader.setup, was.grader.setup) and (@is_caught_up() or not was.is_caught_up())
}

// The commands fire the gate of each fruit that's due to drop within the next four cups.
spec fn fires_all_due(commands: [Command], grader: Grader, position: Int) -> Bool {
  (every _, rider in grader.riders {
    if rider.drop is some(drop) { fires_if_due(commands, rider.carton.lane, drop, position) }
  })
    and every _, drop in grader.rejects {
      fires_if_due(commands, grader.setup.bin(), drop, position)
    }
}

spec fn fires_if_due(commands: [Command], outlet: Outlet, drop: Drop, position: Int) -> Bool {
  if position < drop.position <= position + 4 {
    commands.has(:fire(Gate { outlet, position: drop.position, choice: drop.choice }))
  }
}

spec fn is_logged(log: [Entry], choice: Choice) -> Bool {
  any entry in log { entry.choice == choice }
}

// The log has whatever a lane's reading says that this grader didn't know.
spec fn has_lane_news(log: [Entry], grader: Grader, carton: Label, landed: [FruitId]) -> Bool {
  (grader.packing.cartons.has(carton) or is_logged(log, :carton_ready(carton)))
    and every id in landed { not grader.riders.has(id) or is_logged(log, :landed(id)) }
}

// A node that has just been elected has logged its takeover.
spec fn Controller.has_taken_over(self) -> Bool {
  @replica.log.last() == Entry { term: @replica.term, choice: :took_over(@replica.id, @position) }
}

// Each fruit that was riding still is, unless the log has its landing.
spec fn keeps_riders(now: Grader, was: Grader, log: [Entry]) -> Bool {
  every id, _ in was.riders { now.riders.has(id) or is_logged(log, :landed(id)) }
}

// Whether a fruit has been seen to land in this carton.
spec fn has_landing(grader: Grader, carton: Label) -> Bool {
  any id, label in grader.packing.assigned { label == carton and not grader.riders.has(id) }
}

spec fn times_started_cartons(timers: Map<Label, Timer>, grader: Grader) -> Bool {
  every carton: Label {
    timers.has(carton) == (grader.packing.has_time_left(carton) and has_landing(grader, carton))
  }
}

spec fn is_out_of_time(grader: Grader, carton: Label) -> Bool {
  grader.packing.cartons.has(carton) and not grader.packing.has_time_left(carton)
}

// With a fill time, each timer is due when it was, or else is new, and due that long from now. A
// timer only goes once its carton is out of time, and that carton never gets more time.
spec fn Controller.keeps_timers(self, was: Controller) -> Bool {
  (if @grader.setup.fill_time is some(time) {
    every carton, timer in @timers {
      if was.timers.get(carton) is some(earlier) {
        timer.due == earlier.due
      } else {
        timer.due == @now + time
      }
    }
  })
    and (every carton, _ in was.timers { @timers.has(carton) or is_out_of_time(@grader, carton) })
    and every carton: Label {
      not is_out_of_time(was.grader, carton) or is_out_of_time(@grader, carton)
    }
}

// With a fill time, the only timer that's logged is a carton's own, and only once it has run out.
spec fn Controller.is_timely(self, choice: Choice) -> Bool {
  match choice {
    :carton_idle(_, _) => @grader.setup.fill_time is none
    :carton_expired(carton) => is_out_of_time(@grader, carton)
      or (@grader.setup.fill_time is not none
        and @timers.get(carton) is some(timer)
        and timer.due <= @now)
    :weighed(_) | :landed(_) | :carton_ready(_) | :took_over(_, _) => true
  }
}

// A choice only says something of the machine if this reading said it.
pub spec fn is_founded(choice: Choice, reading: Reading?) -> Bool {
  match choice {
    :weighed(weighing) => reading is some(:weighed(heard)) and heard == weighing
    :landed(id) => reading is some(:lane(_, landed)) and landed.has(id)
    :carton_ready(label) => reading is some(:lane(carton, _)) and carton == label
    :carton_idle(_, _) | :carton_expired(_) | :took_over(_, _) => true
  }
}

// The replica has done nothing but propose choices, none of which was made up.
pub spec fn has_only_proposed(now: Replica, was: State, reading: Reading?) -> Bool {
  has_proposed(state_of(now), was)
    and every entry in now.log { was.log.has(entry) or is_founded(entry.choice, reading) }
}

// The node has forgotten its role, and nothing else.
pub spec fn Controller.has_booted(self, setup: Setup, disk: Replica) -> Bool {
  @is_caught_up()
    and identical(@grader.setup, setup)
    and identical(state_of(@replica), link.as_follower(state_of(disk), disk.term))
}

// Its timers may have had the replica stand and propose, and it only sends what the replica says.
pub spec fn Controller.has_ticked(self, was: Controller, messages: [Message]) -> Bool {
  candidate = before_takeover(state_of(@replica), state_of(was.replica))
  @keeps_up_with(was)
    and (has_only_proposed(@replica, state_of(was.replica), none)
      or (has_stood(candidate, state_of(was.replica))
        and has_only_proposed(@replica, candidate, none)))
    and every message in messages { link.is_announcement(state_of(@replica), message) }
}

// It handed the message to the replica, and passed on the reply.
pub spec fn Controller.has_received(
  self,
  was: Controller,
  message: Message,
  reply: Message?,
) -> Bool {
  informed = before_takeover(state_of(@replica), state_of(was.replica))
  @is_caught_up()
    and @keeps_up_with(was)
    and link.is_received(informed, state_of(was.replica), message, reply)
    and has_only_proposed(@replica, informed, none)
}

// It logged no more than the reading said.
pub spec fn Controller.has_sensed(self, was: Controller, reading: Reading) -> Bool {
  @keeps_up_with(was) and has_only_proposed(@replica, state_of(was.replica), reading)
}
