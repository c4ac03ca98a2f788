// The rules that each node follows. The leader turns readings and timers into choices, every node
// replays those that are committed, and the leader drives the machine from the replayed state
// alone.
part controller_terms, timers

import random
import ./belt { Outlet, Position, distance_to_gate }
import ./grader { Choice, Drop, Grader, Setup, calls_for, is_reject }
import ./packing { FruitId, Label }
import ./replica { Entry, Message, Replica, Term }
import ./safety/controllers { before_takeover, has_proposed, has_stood }
import ./safety/link { State, state_of }
import ./signals { Command, Gate, Reading }

const heartbeat = 100ms
const min_election_timeout = 400ms
const election_spread_ms_per_node = 100

// A gate's command is sent at each of this many cups before it's due, in case some are lost.
const gate_notice = 4

// Times are read from the node's own clock, and are never compared with another node's.
pub type Controller {
  pub readonly replica: Replica,
  pub readonly grader: Grader,
  rng: random.Rng,
  now: Duration,
  position: Position = 0,
  election_at: Duration = 0s,
  send_at: Duration = 0s,
  timers: Map<Label, Timer> = Map(),
}
  // Only committed choices are replayed, and each drop comes from one of them.
  claim @grader.applied <= @replica.committed and drops_are_logged(@grader, @replica.log)
  // The grader's state depends on its setup and those choices, and on nothing else.
  claim identical(replayed(@grader.setup, @replica.log, @grader.applied), @grader)
  // A carton has a timer from its first landing until it closes or its fill time is up.
  claim times_started_cartons(@timers, @grader)
  // With a fill time, a timer is set for all of it, and no later landing or takeover moves it.
  claim every method { @keeps_timers(old self) }

// Starts a node from what's on its disk, and rebuilds the rest by replaying the log.
pub fn Controller.boot(
  take setup: Setup,
  take replica: Replica,
  take rng: random.Rng,
  now: Duration,
) -> Controller {
  claim result.has_booted(old setup, old replica) and result.position == 0

  replica.restart()
  var controller = Controller { replica, grader: Grader(setup), rng, now }
  controller.put_off_election()
  controller.catch_up()
  controller
}

// Runs the timers, and returns the messages that are due.
pub fn Controller.tick(edit self, now: Duration) -> List<Message> {
  claim if @replica.is_leader() and not (old @replica).is_leader() { @has_taken_over() }
  claim @has_ticked(old self, result) and @position == old @position

  @now = now
  if @replica.is_leader() {
    @put_off_election()
    @run_timers()
  } else if now >= @election_at {
    @stand()
  }

  prove @has_ticked(old self, [])  // This keeps the proof quick.
  if now < @send_at { return [] }
  @send_at = now + heartbeat
  var messages = List<Message>()
  for peer in 0..@replica.nodes {
    // So does this.
    invariant every message in messages { link.is_announcement(state_of(@replica), message) }

    if @replica.message_for(peer) is some(message) { messages.push(message) }
  }

  messages
}

// Handles another node's message, and returns the reply.
pub fn Controller.receive(edit self, message: Message) -> Message? {
  claim if @replica.is_leader() and not (old @replica).is_leader() { @has_taken_over() }
  claim if message.to == @replica.id { @has_received(old self, message, result) }
  claim @position == old @position

  was_leader = @replica.is_leader()
  reply = @replica.receive(message)
  spec was = state_of(old @replica)
  spec informed = before_takeover(state_of(@replica), was)
  prove if message.to == @replica.id { link.is_received(informed, was, message, reply) }
  prove if @replica.is_leader() and not was_leader {
    identical(@replica.log, old @replica.log) and @replica.committed == old @replica.committed
  }

  if reply is not none { @put_off_election() }
  if @replica.is_leader() and not was_leader { @take_over() }
  prove identical(before_takeover(state_of(@replica), was), informed)
  prove has_only_proposed(@replica, informed, none)
  @catch_up()
  reply
}

// Handles a sensor's reading, and returns the commands for the machine.
pub fn Controller.sense(edit self, reading: Reading) -> List<Command> {
  claim every command in result { @may_send(command) }

  // The belt is taken to be at the furthest position that has been heard.
  claim @position == max(old @position, if reading is :belt_at(heard) { heard } else { 0 })

  // The leader acts on every reading.
  claim if old @replica.role is :leader(_) {
    match reading {
      :belt_at(_) => fires_all_due(result, old @grader, @position)
      :weighed(weighing) => {
        @replica.log
          == old @replica.log + [Entry { term: @replica.term, choice: :weighed(weighing) }]
      }
      :lane(carton, landed) => if (old @grader).packing.is_closed(carton) {
        result == [:eject(carton)]
      } else {
        has_lane_news(@replica.log, old @grader, carton, landed)
      }
    }
  }

  claim @has_sensed(old self, reading)

  if reading is :belt_at(position) { @position = max(@position, position) }
  if not @replica.is_leader() { return [] }
  match reading {
    :belt_at(_) => return @gates_due()
    :weighed(weighing) => @choose(:weighed(weighing))
    :lane(carton, landed) => {
      if @grader.packing.is_closed(carton) { return [:eject(carton)] }
      @log_lane_news(carton, landed)
    }
  }

  []
}

fn Controller.gates_due(self) -> List<Command> {
  claim every command in result { command is :fire(gate) and @may_fire(gate) }
  claim fires_all_due(result, @grader, @position)

  var commands = List<Command>()
  for _, rider in @grader.riders {
    if rider.drop is some(drop) and @is_due(drop) {
      commands.push(command_for(rider.carton.lane, drop))
    }
  }

  for _, drop in @grader.rejects {
    if @is_due(drop) { commands.push(command_for(@grader.setup.bin(), drop)) }
  }

  commands
}

fn Controller.is_due(self, drop: Drop) -> Bool {
  @position < drop.position <= @position + gate_notice
}

fn command_for(outlet: Outlet, drop: Drop) -> Command {
  :fire(Gate { outlet, position: drop.position, choice: drop.choice })
}

// A lane repeats its reading, so a successor learns of whatever landed while nobody was leading.
fn Controller.log_lane_news(edit self, carton: Label, landed: [FruitId]) {
  claim has_lane_news(@replica.log, old @grader, carton, landed)
  claim if (old self).is_caught_up() { @is_caught_up() }
  claim has_only_proposed(@replica, state_of(old @replica), Reading.lane(carton, landed))

  if not @grader.packing.cartons.has(carton) { @choose_once(:carton_ready(carton)) }
  for at, id in landed {
    invariant has_lane_news(@replica.log, old @grader, carton, landed[..at])
    invariant keeps_riders(@grader, old @grader, @replica.log)
    invariant has_only_proposed(@replica, state_of(old @replica), Reading.lane(carton, landed))

    if @grader.riders.has(id) { @choose_once(:landed(id)) }
  }
}

// A choice that's still waiting to be committed is sent again, and isn't logged again.
fn Controller.choose_once(edit self, choice: Choice) {
  proved require @is_timely(choice)

  if @replica.log[@replica.committed..].any(entry => entry.choice == choice) {
    @send_at = @now
  } else {
    @choose(choice)
  }
}

fn Controller.put_off_election(edit self) {
  spread = @rng.below(election_spread_ms_per_node * @replica.nodes)
  @election_at = @now + min_election_timeout + Duration.from_ms(spread)
}

fn Controller.stand(edit self) {
  @replica.stand()
  @put_off_election()
  @send_at = @now
  if @replica.is_leader() { @take_over() }
}

// This choice also commits whatever earlier leaders left unfinished in this node's log.
fn Controller.take_over(edit self) { @choose(:took_over(@replica.id, @position)) }

fn Controller.choose(edit self, choice: Choice) {
  proved require @is_timely(choice)
  claim @replica.log == old @replica.log + [Entry { term: @replica.term, choice }]
  claim @is_caught_up() and keeps_riders(@grader, old @grader, @replica.log)
  claim has_proposed(state_of(@replica), state_of(old @replica))

  @replica.propose(choice)
  @send_at = @now
  @catch_up()  // A lone node is its own majority.
}

fn Controller.catch_up(edit self) {
  claim @is_caught_up() and keeps_riders(@grader, old @grader, @replica.log)

  while @grader.applied < @replica.committed {
    invariant @keeps_timers(old self)

    @replay_next()
  }
}

fn Controller.replay_next(edit self) {
  proved require @grader.applied < @replica.committed
  claim keeps_riders(@grader, old @grader, @replica.log)

  choice = @replica.log[@grader.applied].choice

  // Followers keep these timers too, so that they're already running after a takeover.
  if choice is :landed(id) and @grader.riders.get(id) is some(rider) {
    time_landing(edit @timers, rider.carton, @grader.setup, @now)
  }

  at_stake = @grader.carton_at_stake(choice)
  @grader.apply(choice)
  prove every carton: Label {
    has_landing(@grader, carton)
      == (has_landing(old @grader, carton)
        or (choice is :landed(id) and (old @grader).riders.get(id)?.carton == carton))
  }

  if at_stake is some(carton) and not @grader.packing.has_time_left(carton) {
    @timers.swap_remove(carton)
  }
}
