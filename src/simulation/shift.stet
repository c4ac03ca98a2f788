// Runs a machine and its controllers over a simulated network. The same plan gives the same shift.
import cli
import random
import ../belt { time_per_cup }
import ../controller { Controller }
import ../packing { Lane }
import ../replica { Message, NodeId, Replica }
import ../signals { Reading }
import ../sizes { Grams }
import ./machine { Machine }
import ./network { Network, Percent }

// Simulates a shift of an avocado grader, and prints every carton's contents.
pub data Plan {
  fruit: u32 = 300,   // how many avocados to grade
  lanes: Lanes = 10,  // how many carton lanes the machine has
  nodes: Nodes = 3,   // how many controllers there are
  loss: Percent = 2,  // the percentage of packets that the network loses
  seed: u64 = 1,      // picks the crop, and the timing of everything
}

pub Plan is cli.Cli

pub type Lanes = Int where 1 <= it <= 255
pub type Nodes = Int where 1 <= it <= 255

const time_per_step = 10ms

// A shift is abandoned when it has made no progress for this long.
pub const patience = 10m

pub type Shift {
  pub readonly plan: Plan,
  pub readonly now: Duration = 0s,
  pub readonly machine: Machine,
  pub readonly nodes: List<Controller>,
  network: Network,
  progress: Int = 0,
  progressed_at: Duration = 0s,
}

pub fn Shift.new(plan: Plan) -> Shift {
  var rng = random.new(plan.seed)
  crop = List.filled_by(plan.fruit, _ => Grams(130 + rng.below(111) + rng.below(111)))
  Shift {
    plan,
    machine: Machine(crop, Lane(plan.lanes), random.new(rng.next())),
    network: Network(plan.loss, random.new(rng.next())),
    nodes: List.filled_by(plan.nodes, id => {
      Controller.boot(Replica(id, plan.nodes), random.new(rng.next()), 0s)
    }),
  }
}

pub fn run(plan: Plan) -> Shift {
  var shift = Shift(plan)
  while not shift.is_over() { shift.step() }
  shift
}

// Whether every fruit has been shipped, and every node has replayed the whole log.
pub fn Shift.is_complete(self) -> Bool {
  size = @nodes[0].replica.log.size
  @machine.is_finished()
    and @nodes.all(node => node.replica.log.size == size and node.grader.applied == size)
}

fn Shift.is_over(self) -> Bool { @is_complete() or @now - @progressed_at >= patience }

fn Shift.step(edit self) {
  @now += time_per_step
  if @now >= time_per_cup * (@machine.position + 1) { @advance_belt() }
  for edit node in @nodes {
    for message in take node.tick(@now) { @network.send(:message(message), @now) }
  }

  while @network.receive(@now) is some(packet) {
    match packet {
      :message(message) => @deliver_message(message)
      :reading(to, reading) => @deliver_reading(to, reading)
      :command(command) => @machine.obey(command)
    }
  }
}

fn Shift.advance_belt(edit self) {
  for reading in @machine.advance() {
    for to in 0..@nodes.size { @network.send(:reading(to, reading), @now) }
  }

  progress = @machine.fed - @machine.on_belt() + @machine.shipped.size
  if progress > @progress { (@progress, @progressed_at) = (progress, @now) }
}

fn Shift.deliver_message(edit self, message: Message) {
  if @nodes[message.to].receive(message) is some(reply) { @network.send(:message(reply), @now) }
}

fn Shift.deliver_reading(edit self, to: NodeId, reading: Reading) {
  for command in @nodes[to].sense(reading) { @network.send(:command(command), @now) }
}
