// Ties the real replicas and their messages to the model.
part moves

import ../replica { Append, Body, Entry, Mark, Message, NodeId, Progress, Replica, Role, Term }
import ./model {
  Node, Standing, World, acked, agree, follows, is_decided, is_running_in, is_sound, last_term,
  log_of, with_node,
}

// A Replica's fields. Unlike a Replica, a proof can build one, for a moment partway through a call.
pub spec data State {
  id: NodeId,
  nodes: Size,
  term: Term,
  voted_for: NodeId?,
  log: [Entry],
  committed: Size,
  role: Role,
}

pub spec fn state_of(replica: Replica) -> State {
  State {
    id: replica.id,
    nodes: replica.nodes,
    term: replica.term,
    voted_for: replica.voted_for,
    log: replica.log,
    committed: replica.committed,
    role: replica.role,
  }
}

spec fn standing_of(role: Role) -> Standing {
  match role {
    :follower => :follower
    :candidate(_) => :candidate
    :leader(_) => :leader
  }
}

spec fn mirrors(node: Node, state: State) -> Bool {
  node.term == state.term
    and identical(node.log, state.log)
    and node.votes.get(state.term) == state.voted_for
    and node.standing == standing_of(state.role)
}

// The votes and acknowledgments that a node has counted were really given.
spec fn counts_truly(nodes: [Node], id: NodeId, term: Term, role: Role) -> Bool {
  match role {
    :follower => true
    :candidate(votes) => votes.size == nodes.size and every voter, node in nodes {
      if votes[voter] { node.votes.get(term) == id }
    }
    :leader(progress) => progress.size == nodes.size
      and every peer, node in nodes { progress[peer].stored <= acked(node, term) }
  }
}

pub spec fn represents(world: World, state: State) -> Bool {
  state.id < state.nodes
    and state.nodes == world.nodes.size
    and state.committed <= state.log.size <= Size.max_items()
    and mirrors(world.nodes[state.id], state)
    and counts_truly(world.nodes, state.id, state.term, state.role)
    and is_decided(world, state.log, state.committed, state.term)
}

pub spec fn is_mark_of(log: [Entry], mark: Mark) -> Bool {
  mark.size <= log.size and mark.term == if mark.size == 0 { 0 } else { log[mark.size - 1].term }
}

spec fn is_part_of(log: [Entry], append: Append) -> Bool {
  start = append.after.size
  is_mark_of(log, append.after)
    and start + append.entries.size <= log.size
    and every at in start..start + append.entries.size { log[at] == append.entries[at - start] }
}

// What a message says is true, however long ago it was sent.
pub spec fn is_truthful(world: World, message: Message) -> Bool {
  opaque
  if message.from >= world.nodes.size or message.to >= world.nodes.size { return false }
  sender = world.nodes[message.from]
  log = log_of(world.logs, message.term)
  match message.body {
    :ask_vote(end) => message.term <= sender.term
      and if is_running_in(sender, message.term) {
        end.size == sender.log.size and end.term == last_term(sender.log)
      }
    :vote => sender.votes.get(message.term) == message.to
    :append(append) => world.leaders.has(message.term)
      and is_part_of(log, append)
      and is_decided(world, log, append.committed, message.term)
    :stored(size) => size <= acked(sender, message.term)
    :refused(_) => true
  }
}

// The world has moved on soundly, and only this node has changed.
pub spec fn is_move(after: World, before: World, id: NodeId) -> Bool {
  opaque
  is_sound(after)
    and follows(after, before)
    and after.nodes.size == before.nodes.size
    and every other, node in before.nodes { other == id or identical(after.nodes[other], node) }
}

pub proof fn no_move(world: World, id: NodeId) {
  require is_sound(world)
  claim is_move(world, world, id) and follows(world, world)
}

pub proof fn two_moves(last: World, middle: World, first: World, id: NodeId) {
  require is_move(middle, first, id), is_move(last, middle, id)
  claim is_move(last, first, id)
}

pub proof fn stays_truthful(after: World, before: World, message: Message) {
  require follows(after, before), is_truthful(before, message)
  claim is_truthful(after, message)

  if message.body is :append(append) {
    was = log_of(before.logs, message.term)
    log = log_of(after.logs, message.term)
    model.stays_decided(
      after, before, was, append.committed, message.term, log, append.committed, message.term,
    )
  }
}

// A node's commitments and counts stay true when the world moves on.
proof fn knowledge_lasts(after: World, before: World, state: State) {
  require follows(after, before), represents(before, state)
  claim after.nodes.size == before.nodes.size
  claim counts_truly(after.nodes, state.id, state.term, state.role)
  claim is_decided(after, state.log, state.committed, state.term)

  model.stays_decided(
    after, before, state.log, state.committed, state.term, state.log, state.committed, state.term,
  )
}

pub proof fn bystander_is_represented(after: World, before: World, id: NodeId, state: State) {
  require is_move(after, before, id), represents(before, state), state.id != id
  claim represents(after, state)

  knowledge_lasts(after, before, state)
}
