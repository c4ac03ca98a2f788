// The steps of an election, each with a proof that the world stays sound.
part of model

// A node moves to a later term, or steps down in this one.
pub proof fn advance(world: World, id: NodeId, term: Term, standing: Standing, after: World) {
  require is_sound(world), id < world.nodes.size, term >= world.nodes[id].term
  require standing == :follower or (standing == :candidate and term > world.nodes[id].term)
  require identical(after, with_node(world, id, Node { ..world.nodes[id], term, standing }))

  claim is_sound(after) and follows(after, world)

  elections_stay_fair(after, world)
  prove every t: Term {
    every size: Size { is_protected(after, t, size) }
  }
}

pub spec fn with_vote(node: Node, candidate: NodeId) -> Node {
  Node { ..node, votes: node.votes.with_entry(node.term, candidate) }
}

// A node gives its one vote of the term to a candidate whose log isn't behind its own.
pub proof fn vote(world: World, id: NodeId, candidate: NodeId, after: World) {
  require is_sound(world), id < world.nodes.size, candidate < world.nodes.size
  require world.nodes[id].term <= world.nodes[candidate].term
  require (world.nodes[id].votes.get(world.nodes[id].term) else candidate) == candidate
  require if is_running_in(world.nodes[candidate], world.nodes[id].term) {
    is_up_to_date(world.nodes[candidate].log, world.nodes[id].log)
  }

  require identical(after, with_node(world, id, with_vote(world.nodes[id], candidate)))

  claim is_sound(after) and follows(after, world)

  elections_stay_fair(after, world)
  prove every term: Term {
    every size: Size { is_protected(after, term, size) }
  } by {
    prove is_protected(world, term, size)
    chances_only_shrink(after.nodes, world.nodes, term, size)
    if is_live(after, term, size) {
      voter = world.nodes[id]
      runner = world.nodes[candidate]
      if is_running_in(runner, voter.term) and acked(voter, term) >= size {
        newer_log_agrees(world, runner.log, runner.term, voter.log, voter.term, term, size)
      }

      prove candidates_keep(after.nodes, log_of(world.logs, term), term, size)
    }
  }
}

// Any two majorities share a node, so a later term's winner has a vote from one that acknowledged
// the entries.
proof fn some_voter_acked(nodes: [Node], id: NodeId, later: Term, term: Term, size: Size) {
  require votes_are_past(nodes),
    has_won(nodes, id, later),
    may_be_chosen(nodes, term, size),
    later > term
  claim any node in nodes { node.votes.get(later) == id and acked(node, term) >= size }

  // The node that's in both has reached the later term, so it can't still be going to acknowledge.
  counts_overlap(
    nodes,
    node => node.votes.get(later) == id,
    node => acked(node, term) >= size or node.term <= term,
  )
}

pub spec fn with_leader(world: World, id: NodeId) -> World {
  require id < world.nodes.size, world.nodes[id].log.size <= Size.max_items()

  node = world.nodes[id]
  World {
    nodes: world.nodes.with_item_at(id, Node { ..node, standing: :leader }),
    leaders: world.leaders.with_entry(node.term, id),
    logs: world.logs.with_entry(node.term, node.log),
  }
}

// A candidate with a majority's votes becomes the leader.
pub proof fn elect(world: World, id: NodeId, after: World) {
  require is_sound(world), id < world.nodes.size, world.nodes[id].standing == :candidate
  require has_won(world.nodes, id, world.nodes[id].term)
  require world.nodes[id].log.size <= Size.max_items()
  require identical(after, with_leader(world, id))

  claim is_sound(after) and follows(after, world)

  node = world.nodes[id]

  // A node votes once in a term, so no other candidate can have won it.
  prove not world.leaders.has(node.term)

  all_stay_from_leaders(after.logs, world)
  prove logs_match(after)
  prove elections_are_fair(after) by {
    elections_stay_fair(World { ..after, leaders: world.leaders }, world)
  }

  prove acks_are_past(after)
  prove every term: Term {
    every size: Size { is_protected(after, term, size) }
  } by {
    if is_live(after, term, size) {
      // The new leader has made no entries yet.
      if term == node.term { trace(world.logs, node.log, node.term, size - 1) }
      prove is_protected(world, term, size)
      chances_only_shrink(after.nodes, world.nodes, term, size)
      prove is_live(world, term, size)
      if node.term > term {
        some_voter_acked(world.nodes, id, node.term, term, size)
        prove agree(node.log, log_of(world.logs, term), size)
      }

      prove holders_keep(after.nodes, log_of(world.logs, term), term, size)
      prove candidates_keep(after.nodes, log_of(world.logs, term), term, size)
    }
  }
}
