// The terms in which claims describe a controller.
part of controller

// The result is optional so that proofs needn't know that `apply` returns.
fn after(take grader: Grader, choice: Choice) -> Grader? {
  grader.apply(choice)
  grader
}

pub spec fn replayed(log: [Entry], count: Int) -> Grader? {
  if count <= 0 { return Grader() }
  after(try replayed(log, count - 1), (try log.get(count - 1)).choice)
}

// Nodes that have replayed the same choices are in identical states.
pub proof fn same_choices_same_state(a: Controller, b: Controller) {
  require a.grader.applied == b.grader.applied
  require every at in 0..a.grader.applied { a.replica.log[at] == b.replica.log[at] }

  claim identical(a.grader, b.grader)
}

spec fn drops_are_logged(grader: Grader, log: [Entry]) -> Bool {
  every id, rider in grader.riders {
    if rider.drop is some(drop) {
      drop.choice < grader.applied <= log.size
        and calls_for(log[drop.choice].choice, id, rider.carton.lane, drop.position)
    }
  }
}

// The gate is fired for a committed choice, and tips that choice's fruit into its own carton's
// lane.
pub spec fn Controller.may_fire(self, gate: Gate) -> Bool {
  gate.choice < @replica.committed
    and @replica.log[gate.choice].choice is :weighed(weighing)
    and gate.position == weighing.position + distance_to_gate(gate.lane)
    and @grader.packing.assigned.get(weighing.fruit.id) is some(carton)
    and carton.lane == gate.lane
    and @grader.packing.open.has(carton)
}

// The carton has been closed, and no fruit is on its way to it.
spec fn Controller.may_eject(self, carton: Label) -> Bool {
  @grader.packing.cartons.has(carton)
    and not @grader.packing.open.has(carton)
    and every _, rider in @grader.riders { rider.carton != carton }
}

pub spec fn Controller.may_send(self, command: Command) -> Bool {
  match command {
    :fire(gate) => @may_fire(gate)
    :eject(carton) => @may_eject(carton)
  }
}

// The node has replayed all that it knows to be committed.
pub spec fn Controller.is_caught_up(self) -> Bool { @grader.applied == @replica.committed }

// The commands fire the gate of each fruit that's due to drop within the next four cups.
spec fn fires_all_due(commands: [Command], grader: Grader, position: Int) -> Bool {
  every _, rider in grader.riders {
    if rider.drop is some(drop) and position < drop.position <= position + 4 {
      commands.has(:fire(Gate {
        lane: rider.carton.lane,
        position: drop.position,
        choice: drop.choice,
      }))
    }
  }
}

spec fn is_logged(log: [Entry], choice: Choice) -> Bool {
  any entry in log { entry.choice == choice }
}

// The log has whatever a lane's reading says that this grader didn't know.
spec fn has_lane_news(log: [Entry], grader: Grader, carton: Label, landed: [FruitId]) -> Bool {
  (grader.packing.cartons.has(carton) or is_logged(log, :carton_ready(carton)))
    and every id in landed { not grader.riders.has(id) or is_logged(log, :landed(id)) }
}

// A node that has just been elected has logged its takeover.
spec fn Controller.has_taken_over(self) -> Bool {
  @replica.log.last() == Entry { term: @replica.term, choice: :took_over(@replica.id, @position) }
}

// Each fruit that was riding still is, unless the log has its landing.
spec fn keeps_riders(now: Grader, was: Grader, log: [Entry]) -> Bool {
  every id, _ in was.riders { now.riders.has(id) or is_logged(log, :landed(id)) }
}

// A replica's steps as functions, so that a claim can say which ones a controller took. As with
// `after`, each result is optional.
pub fn after_restart(take replica: Replica) -> Replica? {
  replica.restart()
  replica
}

pub fn after_standing(take replica: Replica) -> Replica? {
  replica.stand()
  replica
}

pub fn after_receiving(take replica: Replica, message: Message) -> (Replica, Message?)? {
  claim if result is some((now, reply)) and message.to == now.id {
    link.is_received(state_of(now), state_of(old replica), message, reply)
  }

  reply = replica.receive(message)
  (replica, reply)
}

pub fn after_proposing(take replica: Replica, choice: Choice) -> Replica? {
  claim if result is some(now) {
    was = link.with_entry(state_of(old replica), Entry { term: now.term, choice })
    link.is_ack_counted(state_of(now), was, now.id, now.log.size)
  }

  if not replica.is_leader() { return none }
  replica.propose(choice)
  replica
}

// The replica once it has proposed the choices that take it to this much of the log.
pub spec fn extended(replica: Replica, log: [Entry], size: Int) -> Replica? {
  if size <= replica.log.size { return replica }
  after_proposing(try extended(replica, log, size - 1), (try log.get(size - 1)).choice)
}

// A choice only says something of the machine if this reading said it.
pub spec fn is_founded(choice: Choice, reading: Reading?) -> Bool {
  match choice {
    :weighed(weighing) => reading is some(:weighed(heard)) and heard == weighing
    :landed(id) => reading is some(:lane(_, landed)) and landed.has(id)
    :carton_ready(label) => reading is some(:lane(carton, _)) and carton == label
    :carton_idle(_) | :took_over(_, _) => true
  }
}

// The replica has done nothing but propose choices, none of which was made up.
pub spec fn has_only_proposed(now: Replica, was: Replica, reading: Reading?) -> Bool {
  opaque
  identical(extended(was, now.log, now.log.size), now)
    and was.log.is_prefix_of(now.log)
    and every at in was.log.size..now.log.size { is_founded(now.log[at].choice, reading) }
}

// Its timers may have had the replica stand and propose, and it only sends what the replica says.
pub spec fn Controller.has_ticked(self, was: Controller, messages: [Message]) -> Bool {
  (@is_caught_up() or not was.is_caught_up())
    and (has_only_proposed(@replica, was.replica, none)
      or (after_standing(was.replica) returns _
        and after_standing(was.replica) is some(candidate)
        and has_only_proposed(@replica, candidate, none)))
    and every message in messages { link.is_announcement(state_of(@replica), message) }
}

// It handed the message to the replica, and passed on the reply.
pub spec fn Controller.has_received(
  self,
  was: Controller,
  message: Message,
  reply: Message?,
) -> Bool {
  @is_caught_up()
    and after_receiving(was.replica, message) returns _
    and after_receiving(was.replica, message) is some((informed, answer))
    and answer == reply
    and has_only_proposed(@replica, informed, none)
}

// It logged no more than the reading said.
pub spec fn Controller.has_sensed(self, was: Controller, reading: Reading) -> Bool {
  (@is_caught_up() or not was.is_caught_up()) and has_only_proposed(@replica, was.replica, reading)
}

proof fn same_start_same_replica(replica: Replica, a: [Entry], b: [Entry], size: Int) {
  require size <= a.size, a.is_prefix_of(b)
  claim identical(extended(replica, a, size), extended(replica, b, size))
}

proof fn one_more_proposal(now: Replica, middle: Replica, choice: Choice) {
  require identical(after_proposing(middle, choice), now)
  claim every was: Replica {
    every reading: Reading? {
      if has_only_proposed(middle, was, reading) and is_founded(choice, reading) {
        has_only_proposed(now, was, reading)
      }
    }
  }

  prove every was: Replica {
    identical(extended(was, middle.log, middle.log.size), extended(was, now.log, middle.log.size))
  } by {
    same_start_same_replica(was, middle.log, now.log, middle.log.size)
  }
}
