// What each call of a controller does to its replica, and the steps that the model takes with it.
import ../replica { Entry, Progress }
import ./link { State, as_candidate, is_ack_counted, is_move, represents }
import ./model { World, acked, is_sound }

// The replica has only added entries as a leader, if any, and counted its own copy of them.
pub spec fn has_proposed(now: State, was: State) -> Bool {
  opaque
  identical(now, was)
    or (was.role is :leader(before)
      and now.role is :leader(progress)
      and was.log.is_prefix_of(now.log)
      and was.log.size < now.log.size <= Size.max_items()
      and (every at in was.log.size..now.log.size { now.log[at].term == was.term })
      and is_ack_counted(now, State { ..was, log: now.log }, was.id, Size(now.log.size))
      and every at, each in progress { each.stored >= before[at].stored })
}

pub proof fn proposals_add_up(last: State, middle: State, first: State) {
  about has_proposed(last, middle), has_proposed(middle, first)

  require has_proposed(last, middle), has_proposed(middle, first)

  claim has_proposed(last, first)
}

// If a replica has won an election since it was `was`, this is how it stood before it proposed
// anything. Otherwise it's how it stands now.
pub spec fn before_takeover(now: State, was: State) -> State {
  if was.role is :leader(_) or now.role is not :leader(_) { return now }
  progress = List.filled(now.nodes, Progress { stored: 0, next: 0 })
  State { ..now, log: was.log, committed: was.committed, role: :leader(progress) }
}

pub spec fn has_stood(now: State, was: State) -> Bool {
  was.term < Size.largest()
    and was.nodes <= Size.max_items()
    and link.is_vote_counted(now, as_candidate(was, List.filled(was.nodes, false)), was.id)
}

// The model has moved on soundly, and still describes this replica.
pub spec fn is_step(after: World, before: World, state: State) -> Bool {
  is_move(after, before, state.id) and represents(after, state)
}

pub spec fn stand(world: World, was: State, now: State) -> World {
  opaque

  require is_sound(world), represents(world, was), has_stood(now, was)
  claim is_step(result, world, now) and now.id == was.id

  no_votes = List.filled(was.nodes, false)
  running = link.stand(world, was, no_votes)
  after = link.count_vote(running, as_candidate(was, no_votes), now, was.id)
  proof link.two_moves(after, running, world, was.id)
  after
}

// The leader adds these entries one by one, and hasn't counted them yet.
spec fn add_entries(world: World, was: State, entries: [Entry]) -> World {
  opaque

  decreases entries.size

  require is_sound(world), represents(world, was), was.role is :leader(_)
  require was.log.size + entries.size <= Size.max_items()
  require every entry in entries { entry.term == was.term }
  claim is_step(result, world, State { ..was, log: was.log + entries })
  claim entries.is_empty() or acked(result.nodes[was.id], was.term) >= was.log.size + entries.size

  proof link.no_move(world, was.id)

  last = entries.last() else return world
  earlier = entries[..entries.size - 1]
  before = add_entries(world, was, earlier)
  after = link.propose(before, State { ..was, log: was.log + earlier }, last)
  proof link.two_moves(after, before, world, was.id)
  prove identical(was.log + earlier + [last], was.log + entries)
  after
}

pub spec fn propose(world: World, was: State, now: State) -> World {
  opaque

  require is_sound(world), represents(world, was), has_proposed(now, was)
  claim is_step(result, world, now) and now.id == was.id

  proof link.no_move(world, was.id)

  if identical(now, was) { return world }
  entries = now.log[was.log.size..]
  prove identical(was.log + entries, now.log)
  after = add_entries(world, was, entries)
  proof link.count_ack(after, State { ..was, log: now.log }, now, was.id, Size(now.log.size))
  after
}
