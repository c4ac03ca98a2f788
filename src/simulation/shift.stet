// Runs a machine and its controllers over a simulated network. The same plan gives the same shift.
part audit, faults, timeline

import random
import ../belt { distance_to_gate, time_per_cup }
import ../controller { Controller }
import ../grader { Grader, Setup, Takeover }
import ../packing { FruitId, Label, Lane }
import ../replica { Entry, Message, NodeId, Replica }
import ../safety/history { History, is_genuine }
import ../signals { Command, Gate, Reading }
import ../sizes { Grams, Sizes, standard }
import ./machine { Machine, PackedCarton }
import ./network { Network }
import ./plan { Plan, usual_fruit }

const time_per_step = 10ms

// A shift is abandoned when it has made no progress for this long.
pub const patience = 10m

// A crash leaves nothing but the node's disk.
pub type Node = running(Controller) | down(disk: Replica, until: Duration)

pub fn Node.replica(self) -> read Replica {
  match self {
    :running(controller) => controller.replica
    :down(disk, _) => disk
  }
}

pub type Shift {
  pub readonly plan: Plan,
  pub readonly setup: Setup,
  // The weights that take the place of a drawn crop.
  pub readonly own_crop: List<Grams>?,
  pub readonly now: Duration = 0s,
  pub readonly machine: Machine,
  pub readonly nodes: List<Node>,
  pub readonly events: List<(Duration, Event)> = [],
  pub readonly violations: List<Violation> = [],
  network: Network,
  rng: random.Rng,
  faults_to_come: List<PlannedFault>,
  // Nodes that are cut off can reach each other and the machine, but not the other nodes.
  cut_off_until: List<Duration>,
  // When each node's state is next due to be compared with another's.
  compare_at: List<Duration>,
  takeovers_seen: Size = 0,
  progress: Int = 0,
  progressed_at: Duration = 0s,
  pub readonly history: ProofOnly<History>,
}
  // safety/promises.stet says what follows from these.
  claim if @own_crop is some(weights) {
    @machine.crop == weights
  } else {
    @machine.crop.size == (@plan.fruit else usual_fruit)
  }
  claim history.holds(@history, @machine, @nodes) and identical(@history.setup(), @setup)
  claim every packet in @network.packets() { is_genuine(@history, @machine, packet) }

pub fn Shift.new(plan: Plan, sizes: Sizes = standard, own_crop: List<Grams>? = none) -> Shift {
  fill_time = plan.fill_time.map(seconds => Duration.from_seconds(seconds))
  setup = Setup { sizes, lanes: Lane(plan.lanes), fill_time }
  var rng = random.new(plan.seed)
  fruit: Size = own_crop?.size else plan.fruit else usual_fruit

  // A crop is drawn even if it's then replaced, so that the seed gives the same timing either way.
  drawn = List.filled_by(fruit, _ => Grams(130 + rng.below(111) + rng.below(111)))
  machine = Machine(own_crop else drawn, setup.lanes, random.new(rng.next()))
  network = Network(plan.loss, random.new(rng.next()))
  nodes = List.filled_by(plan.nodes, id => boot(setup, Replica(id, plan.nodes), edit rng, 0s))
  faults_to_come = schedule_faults(plan, fruit, edit rng)
  cut_off_until = List.filled(plan.nodes, 0s)
  compare_at = List.filled(plan.nodes, 0s)
  Shift {
    plan,
    setup,
    own_crop,
    machine,
    nodes,
    network,
    rng,
    faults_to_come,
    cut_off_until,
    compare_at,
    history: proof_only(history.at_start(setup, machine, nodes)),
  }
}

fn boot(setup: Setup, take disk: Replica, edit rng: random.Rng, now: Duration) -> Node {
  claim result is :running(node) and node.has_booted(setup, old disk)

  :running(Controller.boot(setup, disk, random.new(rng.next()), now))
}

pub fn run(plan: Plan, sizes: Sizes = standard, own_crop: List<Grams>? = none) -> Shift {
  var shift = Shift(plan, sizes, own_crop)
  shift.finish()
  shift
}

fn Shift.finish(edit self) {
  while not @is_over() { @step() }
  @audit_the_end()
}

// Whether every fruit has been shipped or rejected, and every fault has struck.
pub fn Shift.is_complete(self) -> Bool { @faults_to_come.is_empty() and @machine.is_finished() }

// Whether every node is running, and has replayed the whole log.
fn Shift.is_settled(self) -> Bool {
  size = @nodes[0].replica().log.size
  @nodes.all(node => {
    node is :running(it) and it.replica.log.size == size and it.grader.applied == size
  })
}

// A complete shift runs on until it has settled, if it can, so that the audit compares every node.
fn Shift.is_over(self) -> Bool {
  (@is_complete() and @is_settled()) or @now - @progressed_at >= patience
}

fn Shift.step(edit self) {
  @now += time_per_step
  if @now >= time_per_cup * (@machine.position + 1) { @advance_belt() }
  for id in 0..@nodes.size { @tick(id) }
  while @network.receive(@now) is some(packet) {
    match packet {
      :message(message) => @deliver_message(message)
      :reading(to, reading) => @deliver_reading(to, reading)
      :command(command) => @deliver_command(command)
    }
  }

  @note_takeovers()
  @audit_nodes_that_are_due()
  @strike_if_due()
}

fn Shift.advance_belt(edit self) {
  readings = @machine.advance()
  proof history.advance(@history, @machine, old @machine, @nodes)
  for reading in readings {
    for to in 0..@nodes.size { @network.send(:reading(to, reading), @now) }
  }

  progress = @machine.fed - @machine.on_belt() + @machine.shipped.size
  if progress > @progress { (@progress, @progressed_at) = (progress, @now) }
}

fn Shift.tick(edit self, id: NodeId) {
  match edit @nodes[id] {
    :running(controller) => {
      messages = controller.tick(@now)
      @history = proof_only(history.tick(@history, @machine, @nodes, old @nodes, id, messages))
      for message in take messages { @network.send(:message(message), @now) }
    }
    :down(disk, until) => if @now >= until {
      @nodes[id] = boot(@setup, copy disk, edit @rng, @now)
      @history = proof_only(history.restart(@history, @machine, @nodes, old @nodes, id))
      @events.push((@now, :restarted(id)))
    }
  }
}

fn Shift.deliver_message(edit self, message: Message) {
  proved require is_genuine(@history, @machine, :message(message))

  if @is_cut_off(message.from) != @is_cut_off(message.to) { return }
  :running(controller) = edit @nodes[message.to] else return
  reply = controller.receive(message)
  @history = proof_only(history.receive(@history, @machine, @nodes, old @nodes, message, reply))
  if take reply is some(answer) { @network.send(:message(answer), @now) }
}

fn Shift.deliver_reading(edit self, to: NodeId, reading: Reading) {
  proved require is_genuine(@history, @machine, :reading(to, reading))

  :running(controller) = edit @nodes[to] else return
  commands = controller.sense(reading)
  @history =
    proof_only(history.sense(@history, @machine, @nodes, old @nodes, to, reading, commands))
  for command in commands {
    if command is :fire(gate) { @audit_gate(gate) }
    @network.send(:command(command), @now)
  }
}

fn Shift.deliver_command(edit self, command: Command) {
  proved require is_genuine(@history, @machine, :command(command))

  @machine.obey(command)
  proof history.obey(@history, @machine, old @machine, @nodes, command)
}
