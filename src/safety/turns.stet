// The history after each call that a shift makes of a controller.
part of history

// This controller is the one at its place among the nodes.
pub spec fn is_running(nodes: [Node], id: NodeId, node: Controller) -> Bool {
  nodes.get(id) is some(:running(it)) and identical(it, node)
}

// The node has only proposed choices since its replica was `middle`.
spec fn with_proposals(
  history: History,
  world: World,
  machine: Machine,
  nodes: [Node],
  were: [Node],
  node: Controller,
  middle: State,
  reading: Reading?,
) -> History {
  opaque

  require holds(history, machine, were), is_turn_of(middle.id, nodes, were)
  require is_running(nodes, middle.id, node), node.is_caught_up()
  require identical(node.grader.setup, history.setup())
  require is_step(world, history.world, middle), are_facts(machine, middle.log)
  require has_only_proposed(node.replica, middle, reading)
  require if reading is some(heard) { machine.confirms(heard) }
  claim holds(result, machine, nodes) and keeps_packets(result, machine, history, machine)
  claim identical(result.setup(), history.setup())
  claim model.follows(result.world, world) and is_ahead(result.furthest, node)

  after = controllers.propose(world, middle, state_of(node.replica))
  proof link.two_moves(after, world, history.world, middle.id)
  prove every entry in node.replica.log { cartons.is_fact(machine, entry.choice) }
  with_move(history, after, machine, nodes, were, node)
}

pub spec fn tick(
  history: History,
  machine: Machine,
  nodes: [Node],
  were: [Node],
  id: NodeId,
  messages: [Message],
) -> History {
  opaque

  require holds(history, machine, were), is_turn_of(id, nodes, were)
  require were.get(id) is some(:running(was))
    and nodes.get(id) is some(:running(node))
    and node.has_ticked(was, messages)
  claim holds(result, machine, nodes) and keeps_packets(result, machine, history, machine)
  claim identical(result.setup(), history.setup())
  claim every message in messages { is_genuine(result, machine, :message(message)) }

  :running(node) = nodes[id] else return history
  was = state_of(disk_of(were[id]))
  proof link.no_move(history.world, id)
  has_stood = not has_only_proposed(node.replica, was, none)
  middle = if has_stood { controllers.before_takeover(state_of(node.replica), was) } else { was }
  world = if has_stood { controllers.stand(history.world, was, middle) } else { history.world }
  after = with_proposals(history, world, machine, nodes, were, node, middle, none)
  prove every message in messages { is_genuine(after, machine, :message(message)) } by {
    speaks_genuinely(after, machine, nodes[id], message)
  }

  after
}

proof fn speaks_genuinely(history: History, machine: Machine, node: Node, message: Message) {
  require is_sound(history.world), is_in_step(history, machine, node)
  require link.is_announcement(state_of(disk_of(node)), message)
  claim is_genuine(history, machine, :message(message))
}

pub spec fn receive(
  history: History,
  machine: Machine,
  nodes: [Node],
  were: [Node],
  message: Message,
  reply: Message?,
) -> History {
  opaque

  require holds(history, machine, were), is_turn_of(message.to, nodes, were)
  require is_genuine(history, machine, :message(message))
  require were.get(message.to) is some(:running(was))
    and nodes.get(message.to) is some(:running(node))
    and node.has_received(was, message, reply)
  claim holds(result, machine, nodes) and keeps_packets(result, machine, history, machine)
  claim identical(result.setup(), history.setup())
  claim if reply is some(answer) { is_genuine(result, machine, :message(answer)) }

  :running(node) = nodes[message.to] else return history
  was = state_of(disk_of(were[message.to]))
  informed = controllers.before_takeover(state_of(node.replica), was)
  world = link.receive(history.world, was, informed, message, reply)
  prove are_facts(machine, informed.log)
  after = with_proposals(history, world, machine, nodes, were, node, informed, none)
  proof if reply is some(answer) { link.stays_truthful(after.world, world, answer) }
  after
}

pub spec fn sense(
  history: History,
  machine: Machine,
  nodes: [Node],
  were: [Node],
  id: NodeId,
  reading: Reading,
  commands: [Command],
) -> History {
  opaque

  require holds(history, machine, were), is_turn_of(id, nodes, were)
  require is_genuine(history, machine, :reading(id, reading))
  require were.get(id) is some(:running(was))
    and nodes.get(id) is some(:running(node))
    and node.has_sensed(was, reading)
    and every command in commands { node.may_send(command) }
  claim holds(result, machine, nodes) and keeps_packets(result, machine, history, machine)
  claim identical(result.setup(), history.setup())
  claim every command in commands { is_genuine(result, machine, :command(command)) }

  :running(node) = nodes[id] else return history
  proof link.no_move(history.world, id)
  after = with_proposals(
    history,
    history.world,
    machine,
    nodes,
    were,
    node,
    state_of(disk_of(were[id])),
    reading,
  )
  proof cartons.hand_on(machine, after.furthest, node)
  prove every command in commands { backs(node, command) }
  after
}
