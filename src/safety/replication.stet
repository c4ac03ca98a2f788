// The steps that spread the log, and what it means for entries to be decided.
part of model

pub spec fn with_proposal(world: World, id: NodeId, entry: Entry) -> World {
  require id < world.nodes.size, world.nodes[id].log.size < Size.max_items()

  node = world.nodes[id]
  World {
    ..with_node(world, id, Node { ..node, log: node.log + [entry] }),
    logs: world.logs.with_entry(node.term, node.log + [entry]),
  }
}

// Once a later term has a leader, a majority has left this one, and can acknowledge nothing new.
proof fn new_entries_are_too_late(world: World, term: Term, size: Size, later: Term) {
  require is_sound(world), size > log_of(world.logs, term).size, later > term
  require may_be_chosen(world.nodes, term, size)

  claim not world.leaders.has(later)

  // One of its voters would have had to acknowledge entries that didn't exist yet.
  if world.leaders.get(later) is some(id) { some_voter_acked(world.nodes, id, later, term, size) }
}

// The leader adds an entry to its log.
pub proof fn propose(world: World, id: NodeId, entry: Entry, after: World) {
  require is_sound(world), id < world.nodes.size, world.nodes[id].log.size < Size.max_items()
  require world.nodes[id].standing == :leader, entry.term == world.nodes[id].term
  require identical(after, with_proposal(world, id, entry))

  claim is_sound(after) and follows(after, world)

  node = world.nodes[id]
  node_is_traced(world, id)
  prove logs_grow(after.logs, world.logs)
  prove nodes_follow(after.nodes, world.nodes)
  all_stay_from_leaders(after.logs, world)
  one_more_entry(after.logs, node.log, entry)
  prove logs_match(after)
  elections_stay_fair(after, world)
  prove acks_are_past(after)
  prove votes_are_past(after.nodes)
  prove every term: Term {
    every size: Size { is_protected(after, term, size) }
  } by {
    if is_live(after, term, size) {
      chances_only_shrink(after.nodes, world.nodes, term, size)
      if size > log_of(world.logs, term).size {
        prove every later: Term { later <= term or not world.leaders.has(later) } by {
          if later > term { new_entries_are_too_late(world, term, size, later) }
        }

        prove every other in after.nodes { acked(other, term) < size }
        prove is_protected(after, term, size)
      } else {
        prove is_protected(world, term, size)
        prove is_live(world, term, size)
        prove leaders_keep(after, term, size)
        prove holders_keep(after.nodes, log_of(after.logs, term), term, size)
        prove candidates_keep(after.nodes, log_of(after.logs, term), term, size)
      }
    }
  }
}

pub spec fn with_copy(node: Node, log: [Entry], end: Size) -> Node {
  Node { ..node, log, acks: node.acks.with_entry(node.term, max(acked(node, node.term), end)) }
}

// Whether `log` is what a node should hold once it has stored the leader's first `end` entries.
pub spec fn is_copy(log: [Entry], was: [Entry], source: [Entry], end: Size) -> Bool {
  agree(log, source, end) and if agree(was, source, end) { log == was } else { log.size == end }
}

// A node stores the start of its leader's log, and acknowledges it.
pub proof fn store(world: World, id: NodeId, log: [Entry], end: Size, after: World) {
  require is_sound(world), id < world.nodes.size, world.nodes[id].standing != :candidate
  require world.leaders.has(world.nodes[id].term)
  require is_copy(log, world.nodes[id].log, log_of(world.logs, world.nodes[id].term), end)
  require identical(after, with_node(world, id, with_copy(world.nodes[id], log, end)))

  claim is_sound(after) and follows(after, world)

  node = world.nodes[id]
  source = log_of(world.logs, node.term)
  node_is_traced(world, id)
  prove nodes_follow(after.nodes, world.nodes)
  prove is_from_leaders(world.logs, log, node.term) by {
    if agree(node.log, source, end) { start_is_from_leaders(world.logs, log, node.log, node.term) }
  }

  prove if node.standing == :leader { log == source }
  prove logs_match(after)
  elections_stay_fair(after, world)
  prove acks_are_past(after)
  prove every term: Term {
    every size: Size { is_protected(after, term, size) }
  }
}

pub spec fn is_acked(nodes: [Node], term: Term, size: Size) -> Bool {
  opaque
  2 * nodes.count(node => acked(node, term) >= size) > nodes.size
}

// A majority has acknowledged these entries, in the term that the last of them was made.
pub spec fn is_chosen(world: World, term: Term, size: Size) -> Bool {
  opaque
  is_own(log_of(world.logs, term), term, size) and is_acked(world.nodes, term, size)
}

// The log's first `count` entries were chosen in the term `latest` or before.
pub spec fn is_decided(world: World, log: [Entry], count: Size, latest: Term) -> Bool {
  opaque
  count == 0 or any term: Term {
    any size: Size {
      is_chosen(world, term, size)
        and term <= latest
        and count <= size
        and agree(log, log_of(world.logs, term), count)
    }
  }
}

proof fn stays_chosen(after: World, before: World, term: Term, size: Size) {
  require follows(after, before), is_chosen(before, term, size)
  claim is_chosen(after, term, size)
  claim agree(log_of(after.logs, term), log_of(before.logs, term), size)

  prove after.nodes.size == before.nodes.size
  prove every id, was in before.nodes { acked(was, term) <= acked(after.nodes[id], term) }
  prove is_acked(after.nodes, term, size)
}

// What's decided stays decided, as does any start of it, in any log that has it.
pub proof fn stays_decided(
  after: World,
  before: World,
  was: [Entry],
  was_count: Size,
  was_latest: Term,
  log: [Entry],
  count: Size,
  latest: Term,
) {
  require follows(after, before), is_decided(before, was, was_count, was_latest)
  require count <= was_count, was_latest <= latest, agree(log, was, count)

  claim is_decided(after, log, count, latest)

  prove every term: Term {
    every size: Size {
      if is_chosen(before, term, size)
          and term <= was_latest
          and was_count <= size
          and agree(was, log_of(before.logs, term), was_count) {
        is_decided(after, log, count, latest)
      }
    }
  } by {
    stays_chosen(after, before, term, size)
  }
}

proof fn chosen_is_kept(world: World, term: Term, size: Size) {
  require is_sound(world), is_chosen(world, term, size)

  claim leaders_keep(world, term, size)
  claim holders_keep(world.nodes, log_of(world.logs, term), term, size)

  prove may_be_chosen(world.nodes, term, size)
}

pub spec fn is_with_majority(nodes: [Node], log: [Entry], count: Size) -> Bool {
  opaque
  2 * nodes.count(node => agree(node.log, log, count)) > nodes.size
}

// What's decided is in a majority's logs, and in the log of each leader from then on.
pub proof fn decided_is_kept(world: World, log: [Entry], count: Size, latest: Term) {
  require is_sound(world), is_decided(world, log, count, latest), count > 0

  claim is_with_majority(world.nodes, log, count)
  claim if world.leaders.has(latest) { agree(log, log_of(world.logs, latest), count) }

  prove every term: Term {
    every size: Size {
      if is_chosen(world, term, size)
          and term <= latest
          and count <= size
          and agree(log, log_of(world.logs, term), count) {
        is_with_majority(world.nodes, log, count)
          and if world.leaders.has(latest) { agree(log, log_of(world.logs, latest), count) }
      }
    }
  } by {
    chosen_is_kept(world, term, size)
  }
}
