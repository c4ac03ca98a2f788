// A model of the whole cluster, for proofs only. It remembers what the nodes forget: every vote,
// every acknowledgment, and the log of each term's leader.
part logs, elections, replication

import ../replica { Entry, NodeId, Term }

pub type Standing = follower | candidate | leader

pub spec data Node {
  term: Term,
  standing: Standing,
  log: [Entry],
  votes: SpecMap<Term, NodeId>,  // Who it voted for in each term.
  acks: SpecMap<Term, Size>,     // How much of each term's log it has said that it stored.
}

// The log of each term's leader.
pub type Logs = SpecMap<Term, List<Entry>>

pub spec data World { nodes: [Node], leaders: SpecMap<Term, NodeId>, logs: Logs }

pub spec fn acked(node: Node, term: Term) -> Size { node.acks.get(term) else 0 }

pub spec fn log_of(logs: Logs, term: Term) -> [Entry] { logs.get(term) else [] }

pub spec fn is_running_in(node: Node, term: Term) -> Bool {
  node.standing == :candidate and node.term == term
}

pub spec fn has_won(nodes: [Node], candidate: NodeId, term: Term) -> Bool {
  opaque
  2 * nodes.count(node => node.votes.get(term) == candidate) > nodes.size
}

pub spec fn logs_match(world: World) -> Bool {
  opaque
  (every term: Term { is_from_leaders(world.logs, log_of(world.logs, term), term) })
    and (every term: Term {
      world.leaders.has(term) or log_of(world.logs, term).size == 0
    })
    and every id, node in world.nodes {
      is_from_leaders(world.logs, node.log, node.term)
        and if node.standing == :leader {
          world.leaders.get(node.term) == id and node.log == log_of(world.logs, node.term)
        }
    }
}

pub spec fn elections_are_fair(world: World) -> Bool {
  opaque
  every term: Term {
    if world.leaders.get(term) is some(id) {
      id < world.nodes.size
        and has_won(world.nodes, id, term)
        and term <= world.nodes[id].term
        and not is_running_in(world.nodes[id], term)
    }
  }
}

// No node has acknowledged entries that don't exist, or in a term to come.
pub spec fn acks_are_past(world: World) -> Bool {
  opaque
  every node in world.nodes {
    every term: Term {
      acked(node, term) <= if term <= node.term { log_of(world.logs, term).size } else { 0 }
    }
  }
}

// No vote is for a term that the voter or the candidate has yet to reach.
pub spec fn votes_are_past(nodes: [Node]) -> Bool {
  opaque
  every node in nodes {
    every term: Term {
      if node.votes.get(term) is some(id) {
        term <= node.term and id < nodes.size and term <= nodes[id].term
      }
    }
  }
}

// The term's leader made the last of these entries itself.
pub spec fn is_own(log: [Entry], term: Term, size: Size) -> Bool {
  0 < size <= log.size and log[size - 1].term == term
}

// A majority has acknowledged these entries in this term, or still could.
pub spec fn may_be_chosen(nodes: [Node], term: Term, size: Size) -> Bool {
  opaque
  2 * nodes.count(node => acked(node, term) >= size or node.term <= term) > nodes.size
}

pub spec fn leaders_keep(world: World, term: Term, size: Size) -> Bool {
  every later: Term {
    if later > term and world.leaders.has(later) {
      agree(log_of(world.logs, later), log_of(world.logs, term), size)
    }
  }
}

pub spec fn holders_keep(nodes: [Node], log: [Entry], term: Term, size: Size) -> Bool {
  every node in nodes {
    if acked(node, term) >= size { agree(node.log, log, size) }
  }
}

pub spec fn candidates_keep(nodes: [Node], log: [Entry], term: Term, size: Size) -> Bool {
  every id, node in nodes {
    every voter in nodes {
      if node.standing == :candidate
          and node.term > term
          and voter.votes.get(node.term) == id
          and acked(voter, term) >= size {
        agree(node.log, log, size)
      }
    }
  }
}

pub spec fn is_live(world: World, term: Term, size: Size) -> Bool {
  is_own(log_of(world.logs, term), term, size) and may_be_chosen(world.nodes, term, size)
}

// Entries that may yet be chosen are with each later leader, each node that acknowledged them, and
// each candidate that such a node has voted for since.
pub spec fn is_protected(world: World, term: Term, size: Size) -> Bool {
  opaque
  log = log_of(world.logs, term)
  if is_live(world, term, size) {
    leaders_keep(world, term, size)
      and holders_keep(world.nodes, log, term, size)
      and candidates_keep(world.nodes, log, term, size)
  }
}

pub spec fn all_is_protected(world: World) -> Bool {
  opaque
  every term: Term {
    every size: Size { is_protected(world, term, size) }
  }
}

// What holds at every moment.
pub spec fn is_sound(world: World) -> Bool {
  logs_match(world)
    and elections_are_fair(world)
    and acks_are_past(world)
    and votes_are_past(world.nodes)
    and all_is_protected(world)
}

// The node has undone nothing, and has acknowledged nothing in a term that it had left.
pub spec fn node_follows(node: Node, was: Node) -> Bool {
  was.term <= node.term
    and (if is_running_in(node, was.term) { is_running_in(was, was.term) and node.log == was.log })
    and every term: Term {
      acked(was, term) <= acked(node, term)
        and (term >= was.term or acked(was, term) == acked(node, term))
        and if was.votes.has(term) { node.votes.get(term) == was.votes.get(term) }
    }
}

pub spec fn nodes_follow(after: [Node], before: [Node]) -> Bool {
  opaque
  after.size == before.size and every id, was in before { node_follows(after[id], was) }
}

// Nothing that has happened is undone.
pub spec fn follows(after: World, before: World) -> Bool {
  nodes_follow(after.nodes, before.nodes)
    and logs_grow(after.logs, before.logs)
    and every term: Term {
      if before.leaders.has(term) { after.leaders.has(term) }
    }
}

pub spec fn with_node(world: World, id: NodeId, node: Node) -> World {
  require id < world.nodes.size

  World { ..world, nodes: world.nodes.with_item_at(id, node) }
}

proof fn wins_last(after: [Node], before: [Node], id: NodeId, term: Term) {
  require nodes_follow(after, before), has_won(before, id, term)
  claim has_won(after, id, term)
}

proof fn chances_only_shrink(after: [Node], before: [Node], term: Term, size: Size) {
  require nodes_follow(after, before)
  claim if may_be_chosen(after, term, size) { may_be_chosen(before, term, size) }
}

proof fn elections_stay_fair(after: World, before: World) {
  require elections_are_fair(before), nodes_follow(after.nodes, before.nodes)
  require identical(after.leaders, before.leaders)
  claim elections_are_fair(after)

  prove every term: Term {
    if before.leaders.get(term) is some(id) { has_won(after.nodes, id, term) }
  } by {
    if before.leaders.get(term) is some(id) { wins_last(after.nodes, before.nodes, id, term) }
  }
}

pub spec fn at_start(size: Size) -> World {
  claim is_sound(result)

  node = Node { term: 0, standing: :follower, log: [], votes: SpecMap(), acks: SpecMap() }
  World { nodes: range_list(0, size).map(_ => node), leaders: SpecMap(), logs: SpecMap() }
}
