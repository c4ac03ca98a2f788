// How two logs compare.
part of model

// Both logs start with the same `size` entries.
pub spec fn agree(a: [Entry], b: [Entry], size: Int) -> Bool {
  size <= a.size and size <= b.size and every i in 0..size { a[i] == b[i] }
}

pub spec fn last_term(log: [Entry]) -> Term {
  if log.size == 0 { 0 } else { log[log.size - 1].term }
}

pub spec fn is_up_to_date(log: [Entry], other: [Entry]) -> Bool {
  last_term(log) > last_term(other)
    or (last_term(log) == last_term(other) and log.size >= other.size)
}

pub spec fn logs_grow(after: Logs, before: Logs) -> Bool {
  opaque
  every term: Term {
    agree(log_of(after, term), log_of(before, term), log_of(before, term).size)
  }
}

// Up to this entry, the log is that of the leader that made the entry.
spec fn is_traced(logs: Logs, log: [Entry], at: Int) -> Bool {
  opaque
  0 <= at < log.size and agree(log, log_of(logs, log[at].term), at + 1)
}

// Each entry was made by the leader of this term or an earlier one.
pub spec fn is_from_leaders(logs: Logs, log: [Entry], term: Term) -> Bool {
  opaque
  every at in 0..log.size { log[at].term <= term and is_traced(logs, log, at) }
}

proof fn trace(logs: Logs, log: [Entry], term: Term, at: Int) {
  require is_from_leaders(logs, log, term), 0 <= at < log.size
  claim log[at].term <= term and agree(log, log_of(logs, log[at].term), at + 1)
}

// A log that's as up to date as one with a leader's own entries has those entries too, provided
// that the later leaders do.
proof fn newer_log_agrees(
  world: World,
  log: [Entry],
  log_term: Term,
  other: [Entry],
  other_term: Term,
  term: Term,
  size: Size,
) {
  require logs_match(world), is_own(log_of(world.logs, term), term, size)
  require leaders_keep(world, term, size)
  require is_from_leaders(world.logs, log, log_term), is_from_leaders(world.logs, other, other_term)
  require agree(other, log_of(world.logs, term), size), is_up_to_date(log, other)

  claim agree(log, log_of(world.logs, term), size)

  // Terms never fall along a log, so the other log ends in this term or later.
  prove last_term(other) >= term
}

pub proof fn node_is_traced(world: World, id: NodeId) {
  require logs_match(world), id < world.nodes.size
  claim is_from_leaders(world.logs, world.nodes[id].log, world.nodes[id].term)
  claim if world.nodes[id].standing == :leader {
    world.leaders.get(world.nodes[id].term) == id
      and world.nodes[id].log == log_of(world.logs, world.nodes[id].term)
  }
}

proof fn all_stay_from_leaders(after: Logs, world: World) {
  require logs_match(world), logs_grow(after, world.logs)
  claim every term: Term { is_from_leaders(after, log_of(world.logs, term), term) }

  claim every node in world.nodes { is_from_leaders(after, node.log, node.term) }
}

proof fn one_more_entry(logs: Logs, log: [Entry], entry: Entry) {
  require is_from_leaders(logs, log, entry.term), log_of(logs, entry.term) == log + [entry]
  claim is_from_leaders(logs, log + [entry], entry.term)
  claim is_from_leaders(logs, log_of(logs, entry.term), entry.term)
}

proof fn start_is_from_leaders(logs: Logs, start: [Entry], log: [Entry], term: Term) {
  require is_from_leaders(logs, log, term), agree(start, log, start.size)
  claim is_from_leaders(logs, start, term)
}

// If a node's entry has the same term as a leader's, their logs are the same up to it.
pub proof fn same_mark_same_start(world: World, id: NodeId, term: Term, size: Int) {
  require logs_match(world), id < world.nodes.size
  require 0 < size <= world.nodes[id].log.size, size <= log_of(world.logs, term).size
  require world.nodes[id].log[size - 1].term == log_of(world.logs, term)[size - 1].term

  claim agree(world.nodes[id].log, log_of(world.logs, term), size)
}
