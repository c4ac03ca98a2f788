// Real replicas, at the mercy of a caller who picks what happens next. Any node may stand, propose,
// send or restart at any time, and any message that was ever sent may be delivered, again and
// again or never. So a claim about a Cluster holds for any timers, any network and any crashes.
//
// The program doesn't use a Cluster, and the promises to rely on are those in promises.stet. But
// they're about a Shift, which has one controller's timers and one simulated network. This adds
// that the replicated log is safe whatever drives it, and it lets cluster.tests try recovery after
// orders of events that a shift would hardly ever reach.
import ../grader { Choice }
import ../replica { Entry, Message, NodeId, Replica }
import ./link { State, as_follower, is_move, is_truthful, represents, state_of }
import ./model { World, agree, is_sound }

pub type Cluster {
  pub readonly nodes: List<Replica>,
  pub readonly sent: List<Message> = [],
  world: ProofOnly<World>,
}
  claim is_sound(@world) and has_nodes(@world, @nodes) and has_sent(@world, @sent)

spec fn has_nodes(world: World, nodes: [Replica]) -> Bool {
  opaque
  nodes.size == world.nodes.size
    and every id, node in nodes { node.id == id and represents(world, state_of(node)) }
}

spec fn has_sent(world: World, sent: [Message]) -> Bool {
  opaque
  every message in sent { is_truthful(world, message) }
}

// Whatever any node has committed is stored by a majority.
pub proof fn committed_is_with_a_majority(cluster: Cluster, id: NodeId) {
  require id < cluster.nodes.size

  claim 2 * cluster.nodes.count(
    other => agree(other.log, cluster.nodes[id].log, cluster.nodes[id].committed)
  ) > cluster.nodes.size

  node = cluster.nodes[id]
  if node.committed > 0 {
    model.decided_is_kept(cluster.world, node.log, node.committed, node.term)
    logs_are_mirrored(cluster.world, cluster.nodes, node.log, node.committed)
  }
}

// No two nodes ever commit different choices at the same place in the log.
pub proof fn committed_logs_agree(cluster: Cluster, a: NodeId, b: NodeId) {
  require a < cluster.nodes.size, b < cluster.nodes.size

  claim agree(
    cluster.nodes[a].log,
    cluster.nodes[b].log,
    min(cluster.nodes[a].committed, cluster.nodes[b].committed),
  )

  committed_is_with_a_majority(cluster, a)
  committed_is_with_a_majority(cluster, b)
  counts_overlap(
    cluster.nodes,
    other => agree(other.log, cluster.nodes[a].log, cluster.nodes[a].committed),
    other => agree(other.log, cluster.nodes[b].log, cluster.nodes[b].committed),
  )
}

pub fn Cluster.new(size: Size) -> Cluster {
  nodes = List.filled_by(size, id => Replica(id, size))
  spec world = model.at_start(size)
  Cluster { nodes, world: proof_only(world) }
}

pub fn Cluster.restart(edit self, id: NodeId) {
  require id < @nodes.size

  spec was = state_of(@nodes[id])
  @nodes[id].restart()
  @world = proof_only(link.step_down(@world, was, was.term))
  proof keep_up(@world, old @world, @nodes, old @nodes, @sent, id)
}

pub fn Cluster.stand(edit self, id: NodeId) {
  require id < @nodes.size

  spec was = state_of(@nodes[id])
  @nodes[id].stand()
  spec no_votes = List.filled(was.nodes, false)
  spec running = link.stand(@world, was, no_votes)
  @world =
    proof_only(link.count_vote(running, link.as_candidate(was, no_votes), state_of(@nodes[id]), id))
  proof link.two_moves(@world, running, old @world, id)
  proof keep_up(@world, old @world, @nodes, old @nodes, @sent, id)
}

pub fn Cluster.propose(edit self, id: NodeId, choice: Choice) {
  require id < @nodes.size, @nodes[id].is_leader()

  spec was = state_of(@nodes[id])
  spec entry = Entry { term: was.term, choice }
  @nodes[id].propose(choice)
  @world = proof_only(link.propose(@world, was, entry))
  proof link.count_ack(
    @world,
    link.with_entry(was, entry),
    state_of(@nodes[id]),
    id,
    Size(was.log.size + 1),
  )
  proof keep_up(@world, old @world, @nodes, old @nodes, @sent, id)
}

pub fn Cluster.send(edit self, from: NodeId, to: NodeId) {
  require from < @nodes.size, to < @nodes.size

  message = @nodes[from].message_for(to) else return

  // The message describes the node's own log, and the model has the same one.
  proof link.speaks_truly(@world, state_of(@nodes[from]), message)
  @sent.push(message)
}

// Delivers the message at this index of `sent`.
pub fn Cluster.deliver(edit self, index: Size) {
  require index < @sent.size

  message = @sent[index]
  id = message.to
  spec was = state_of(@nodes[id])
  reply = @nodes[id].receive(message)
  @world = proof_only(link.receive(@world, was, state_of(@nodes[id]), message, reply))
  proof keep_up(@world, old @world, @nodes, old @nodes, @sent, id)
  if reply is some(answer) { @sent.push(answer) }
}

proof fn logs_are_mirrored(world: World, nodes: [Replica], log: [Entry], count: Size) {
  require has_nodes(world, nodes), model.is_with_majority(world.nodes, log, count)
  claim 2 * nodes.count(node => agree(node.log, log, count)) > nodes.size

  prove every id, node in nodes { identical(node.log[..], world.nodes[id].log) }
}

// One node's move leaves the other nodes, and the messages, true to the model.
proof fn keep_up(
  after: World,
  before: World,
  nodes: [Replica],
  were: [Replica],
  sent: [Message],
  id: NodeId,
) {
  require has_nodes(before, were), has_sent(before, sent), is_move(after, before, id)
  require id < nodes.size, nodes.size == were.size
  require every other, node in nodes { other == id or identical(node, were[other]) }
  require nodes[id].id == id, represents(after, state_of(nodes[id]))
  claim is_sound(after) and has_nodes(after, nodes) and has_sent(after, sent)

  prove every message in sent { is_truthful(after, message) } by {
    link.stays_truthful(after, before, message)
  }

  prove every other in 0..nodes.size {
    nodes[other].id == other and represents(after, state_of(nodes[other]))
  } by {
    if other != id {
      link.bystander_is_represented(after, before, id, state_of(were[other]))
    }
  }
}
