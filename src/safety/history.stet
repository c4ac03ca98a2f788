// What holds all through a real shift, of its machine, its nodes and its packets together.
part turns

import ../controller { Controller, has_only_proposed }
import ../grader { Setup }
import ../replica { Message, NodeId, Replica }
import ../signals { Command, Reading }
import ../simulation/machine { Machine }
import ../simulation/network { Packet }
import ../simulation/shift { Node }
import ./cartons { are_facts, backs, is_ahead, matches }
import ./controllers { is_step }
import ./link { State, is_truthful, represents, state_of }
import ./model { World, agree, is_decided, is_sound }

// What the proof remembers: the model of the cluster, and a copy of the controller that has
// replayed the most, which may have crashed since.
pub spec data History { world: World, furthest: Controller }

// Every node has this setup, all through the shift.
pub spec fn History.setup(self) -> Setup { @furthest.grader.setup }

pub spec fn disk_of(node: Node) -> Replica {
  match node {
    :running(controller) => controller.replica
    :down(disk, _) => disk
  }
}

// The furthest replay is of decided choices, and the machine has only done what it calls for.
spec fn is_settled(history: History, machine: Machine) -> Bool {
  furthest = history.furthest
  is_sound(history.world)
    and is_decided(
      history.world, furthest.replica.log, furthest.grader.applied, furthest.replica.term,
    )
    and matches(machine, furthest)
}

spec fn is_in_step(history: History, machine: Machine, node: Node) -> Bool {
  disk = disk_of(node)
  represents(history.world, state_of(disk))
    and are_facts(machine, disk.log)
    and disk.committed <= history.furthest.grader.applied
    and if node is :running(controller) {
      controller.is_caught_up() and identical(controller.grader.setup, history.setup())
    }
}

pub spec fn holds(history: History, machine: Machine, nodes: [Node]) -> Bool {
  opaque
  is_settled(history, machine)
    and nodes.size == history.world.nodes.size
    and every id, node in nodes {
      disk_of(node).id == id and is_in_step(history, machine, node)
    }
}

// What a packet says is true, or what it asks for is backed, however long ago it was sent.
pub spec fn is_genuine(history: History, machine: Machine, packet: Packet) -> Bool {
  opaque
  match packet {
    :message(message) => is_truthful(history.world, message)
      and if message.body is :append(append) { are_facts(machine, append.entries) }
    :reading(_, reading) => machine.confirms(reading)
    :command(command) => backs(history.furthest, command)
  }
}

pub spec fn keeps_packets(now: History, machine: Machine, was: History, before: Machine) -> Bool {
  every packet: Packet {
    not is_genuine(was, before, packet) or is_genuine(now, machine, packet)
  }
}

pub spec fn at_start(setup: Setup, machine: Machine, nodes: [Node]) -> History {
  opaque

  require machine.is_unused(), machine.bin() == setup.bin(), nodes.size > 0
  require every id, node in nodes {
    node is :running(controller)
      and is_blank(controller.replica, id, nodes.size)
      and identical(controller.grader.setup, setup)
  }

  claim holds(result, machine, nodes) and identical(result.setup(), setup)

  :running(first) = nodes[0] else never
  History { world: model.at_start(Size(nodes.size)), furthest: first }
}

pub spec fn is_blank(replica: Replica, id: Int, nodes: Int) -> Bool {
  replica.id == id
    and replica.nodes == nodes
    and replica.term == 0
    and replica.voted_for is none
    and replica.log.is_empty()
    and replica.role is :follower
}

// Whatever is decided agrees with whatever else is.
proof fn replays_agree(world: World, a: Controller, b: Controller) {
  require is_sound(world),
    identical(a.grader.setup, b.grader.setup),
    a.grader.applied >= b.grader.applied
  require is_decided(world, a.replica.log, a.grader.applied, a.replica.term)
  require is_decided(world, b.replica.log, b.grader.applied, b.replica.term)
  claim is_ahead(a, b)

  if b.grader.applied > 0 {
    model.decided_is_kept(world, a.replica.log, a.grader.applied, a.replica.term)
    model.decided_is_kept(world, b.replica.log, b.grader.applied, b.replica.term)
    counts_overlap(
      world.nodes,
      node => agree(node.log, a.replica.log, a.grader.applied),
      node => agree(node.log, b.replica.log, b.grader.applied),
    )
  }
}

pub proof fn furthest_is_ahead(
  history: History,
  machine: Machine,
  nodes: [Node],
  id: NodeId,
  node: Controller,
) {
  require holds(history, machine, nodes), is_running(nodes, id, node)
  claim is_ahead(history.furthest, node)

  replays_agree(history.world, history.furthest, node)
}

pub proof fn furthest_is_with_a_majority(history: History, machine: Machine, nodes: [Node]) {
  require holds(history, machine, nodes), history.furthest.grader.applied > 0
  claim 2 * nodes.count(
    node => agree(disk_of(node).log, history.furthest.replica.log, history.furthest.grader.applied)
  ) > nodes.size

  furthest = history.furthest
  model.decided_is_kept(
    history.world, furthest.replica.log, furthest.grader.applied, furthest.replica.term,
  )
  prove every id, node in nodes {
    identical(disk_of(node).log[..], history.world.nodes[id].log)
  }
}

proof fn machine_moves(history: History, now: Machine, was: Machine, nodes: [Node]) {
  require holds(history, was, nodes), now.follows(was), matches(now, history.furthest)
  claim holds(history, now, nodes) and keeps_packets(history, now, history, was)

  cartons.facts_last(now, was)
}

pub proof fn advance(history: History, now: Machine, was: Machine, nodes: [Node]) {
  require holds(history, was, nodes), now.position == was.position + 1
  require now.follows(was), now.has_tipped(was, now.position)
  claim holds(history, now, nodes) and keeps_packets(history, now, history, was)

  cartons.advance(now, was, history.furthest)
  machine_moves(history, now, was, nodes)
}

pub proof fn obey(history: History, now: Machine, was: Machine, nodes: [Node], command: Command) {
  require holds(history, was, nodes), is_genuine(history, was, :command(command))
  require now.has_obeyed(was, command)
  claim holds(history, now, nodes) and keeps_packets(history, now, history, was)

  cartons.obey(now, was, history.furthest, command)
  machine_moves(history, now, was, nodes)
}

// Only this node has changed.
pub spec fn is_turn_of(id: NodeId, nodes: [Node], were: [Node]) -> Bool {
  id < were.size
    and nodes.size == were.size
    and every other, node in nodes { other == id or identical(node, were[other]) }
}

pub proof fn crash(history: History, machine: Machine, nodes: [Node], were: [Node], id: NodeId) {
  require holds(history, machine, were), is_turn_of(id, nodes, were)
  require nodes[id] is :down(disk, _) and identical(disk, disk_of(were[id]))
  claim holds(history, machine, nodes)
}

// One node has moved on along with the model, and may now be the furthest.
spec fn with_move(
  history: History,
  world: World,
  machine: Machine,
  nodes: [Node],
  were: [Node],
  node: Controller,
) -> History {
  opaque

  require holds(history, machine, were), is_turn_of(node.replica.id, nodes, were)
  require nodes[node.replica.id] is :running(it) and identical(it, node)
  require is_step(world, history.world, state_of(node.replica))
  require identical(node.grader.setup, history.setup())
  require node.is_caught_up(), are_facts(machine, node.replica.log)
  claim holds(result, machine, nodes) and keeps_packets(result, machine, history, machine)
  claim identical(result.setup(), history.setup())
  claim identical(result.world, world) and is_ahead(result.furthest, node)

  was = history.furthest
  furthest = if node.grader.applied > was.grader.applied { node } else { was }
  after = History { world, furthest }
  proof {
    (log, applied, term) = (was.replica.log, was.grader.applied, was.replica.term)
    model.stays_decided(world, history.world, log, applied, term, log, applied, term)
    replays_agree(world, furthest, was)
    replays_agree(world, furthest, node)
    cartons.hand_on(machine, furthest, was)
    prove is_settled(after, machine)
    prove every id in 0..nodes.size {
      disk_of(nodes[id]).id == id and is_in_step(after, machine, nodes[id])
    } by {
      if id != node.replica.id {
        other = state_of(disk_of(were[id]))
        link.bystander_is_represented(world, history.world, node.replica.id, other)
      }
    }

    prove every message: Message {
      if is_truthful(history.world, message) { is_truthful(world, message) }
    } by {
      link.stays_truthful(world, history.world, message)
    }
  }

  after
}

pub spec fn restart(
  history: History,
  machine: Machine,
  nodes: [Node],
  were: [Node],
  id: NodeId,
) -> History {
  opaque

  require holds(history, machine, were), is_turn_of(id, nodes, were)
  require nodes.get(id) is some(:running(node))
    and were.get(id) is some(was)
    and node.has_booted(history.setup(), disk_of(was))
  claim holds(result, machine, nodes) and keeps_packets(result, machine, history, machine)
  claim identical(result.setup(), history.setup())

  :running(node) = nodes[id] else return history
  world = link.step_down(history.world, state_of(disk_of(were[id])), node.replica.term)
  with_move(history, world, machine, nodes, were, node)
}
