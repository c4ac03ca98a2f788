// For each thing that a replica does, the step that the model takes along with it.
part of link

pub spec fn as_follower(state: State, term: Term) -> State {
  voted_for = if term == state.term { state.voted_for } else { none }
  State { ..state, term, voted_for, role: :follower }
}

pub spec fn step_down(world: World, was: State, term: Term) -> World {
  opaque

  require is_sound(world), represents(world, was), term >= was.term
  claim is_move(result, world, was.id) and represents(result, as_follower(was, term))

  after = with_node(world, was.id, Node { ..world.nodes[was.id], term, standing: :follower })
  proof model.advance(world, was.id, term, :follower, after)
  proof model.stays_decided(
    after, world, was.log, was.committed, was.term, was.log, was.committed, term,
  )
  after
}

pub spec fn as_candidate(state: State, votes: List<Bool>) -> State {
  require state.term < Size.largest(), votes.size <= Size.max_items()

  State { ..state, term: state.term + 1, voted_for: state.id, role: :candidate(votes) }
}

// A node enters the next term as a candidate, and votes for itself.
pub spec fn stand(world: World, was: State, votes: List<Bool>) -> World {
  opaque

  require is_sound(world), represents(world, was), was.term < Size.largest()
  require votes.size == was.nodes <= Size.max_items(), every is_given in votes { not is_given }
  claim is_move(result, world, was.id) and represents(result, as_candidate(was, votes))

  id = was.id
  term = Term(was.term + 1)
  running = with_node(world, id, Node { ..world.nodes[id], term, standing: :candidate })
  proof model.advance(world, id, term, :candidate, running)
  prove world.nodes[id].votes.get(term) is none
  after = with_node(running, id, model.with_vote(running.nodes[id], id))
  proof {
    model.vote(running, id, id, after)
    two_moves(after, running, world, id)
    model.stays_decided(
      after, world, was.log, was.committed, was.term, was.log, was.committed, term,
    )
  }

  after
}

pub spec fn may_vote(state: State, candidate: NodeId, end: Mark) -> Bool {
  own = last_term(state.log)
  (state.voted_for else candidate) == candidate
    and (end.term > own or (end.term == own and end.size >= state.log.size))
}

pub spec fn give_vote(world: World, was: State, request: Message, end: Mark) -> World {
  opaque

  require is_sound(world), represents(world, was), is_truthful(world, request)
  require request.term == was.term, request.body == :ask_vote(end), may_vote(was, request.from, end)
  claim is_move(result, world, was.id)
  claim represents(result, State { ..was, voted_for: request.from })

  after = with_node(world, was.id, model.with_vote(world.nodes[was.id], request.from))
  proof model.vote(world, was.id, request.from, after)
  proof knowledge_lasts(after, world, was)
  after
}

pub spec fn is_vote_counted(now: State, was: State, voter: NodeId) -> Bool {
  :candidate(votes) = was.role else return identical(now, was)
  if voter >= votes.size { return false }
  counted = votes.with_item_at(voter, true)
  identical(now, State { ..was, role: now.role }) and match now.role {
    :follower => false
    :candidate(kept) => kept == counted
    :leader(progress) => 2 * counted.count(is_given => is_given) > was.nodes
      and progress.size == was.nodes
      and every each in progress { each.stored == 0 }
  }
}

proof fn counted_votes_win(nodes: [Node], votes: [Bool], id: NodeId, term: Term) {
  require votes.size == nodes.size
  require every voter, node in nodes {
    if votes[voter] { node.votes.get(term) == id }
  }

  claim votes.count(is_given => is_given) <= nodes.count(node => node.votes.get(term) == id)
}

pub spec fn count_vote(world: World, was: State, now: State, voter: NodeId) -> World {
  opaque

  require is_sound(world), represents(world, was), is_vote_counted(now, was, voter)
  require voter < was.nodes, world.nodes[voter].votes.get(was.term) == was.id
  claim is_move(result, world, was.id) and represents(result, now)

  proof no_move(world, was.id)

  :candidate(votes) = was.role else return world
  if now.role is :candidate(_) { return world }

  proof counted_votes_win(world.nodes, votes.with_item_at(voter, true), was.id, was.term)
  after = model.with_leader(world, was.id)
  proof model.elect(world, was.id, after)
  proof knowledge_lasts(after, world, was)
  after
}

pub spec fn with_entry(state: State, entry: Entry) -> State {
  State { ..state, log: state.log + [entry] }
}

// The leader adds an entry, and counts as having acknowledged it.
pub spec fn propose(world: World, was: State, entry: Entry) -> World {
  opaque

  require is_sound(world), represents(world, was), was.log.size < Size.max_items()
  require was.role is :leader(_), entry.term == was.term
  claim is_move(result, world, was.id) and represents(result, with_entry(was, entry))
  claim acked(result.nodes[was.id], was.term) > was.log.size

  id = was.id
  log = was.log + [entry]
  proposed = model.with_proposal(world, id, entry)
  proof model.propose(world, id, entry, proposed)
  proof model.node_is_traced(proposed, id)
  after = with_node(proposed, id, model.with_copy(proposed.nodes[id], log, Size(log.size)))
  proof {
    model.store(proposed, id, log, Size(log.size), after)
    prove is_move(proposed, world, id)
    prove is_move(after, proposed, id)
    two_moves(after, proposed, world, id)
    knowledge_lasts(after, world, was)
    model.stays_decided(
      after, world, was.log, was.committed, was.term, log, was.committed, was.term,
    )
  }

  after
}

// A leader has noted that `peer` stored `size` entries, and may have committed more.
pub spec fn is_ack_counted(now: State, was: State, peer: NodeId, size: Size) -> Bool {
  :leader(before) = was.role else return identical(now, was)
  :leader(progress) = now.role else return false
  identical(now, State { ..was, role: now.role, committed: now.committed })
    and progress.size == before.size
    and (every at, each in progress {
      each.stored <= before[at].stored or (at == peer and each.stored <= size)
    })
    and (now.committed == was.committed
      or (model.is_own(was.log, was.term, now.committed)
        and 2 * progress.count(each => each.stored >= now.committed) > was.nodes))
}

proof fn counted_acks_were_given(nodes: [Node], progress: [Progress], term: Term, size: Size) {
  require progress.size == nodes.size
  require every peer, node in nodes { progress[peer].stored <= acked(node, term) }
  claim progress.count(each => each.stored >= size)
    <= nodes.count(node => acked(node, term) >= size)
}

// Counting changes nothing in the model, since what the leader commits was chosen already.
pub proof fn count_ack(world: World, was: State, now: State, peer: NodeId, size: Size) {
  require is_sound(world), represents(world, was), is_ack_counted(now, was, peer, size)
  require peer < was.nodes, size <= acked(world.nodes[peer], was.term)
  claim represents(world, now)

  if now.role is :leader(progress) and now.committed != was.committed {
    counted_acks_were_given(world.nodes, progress, was.term, now.committed)
    model.node_is_traced(world, was.id)
  }
}

// A follower has stored entries that follow on from its log, and that end at `end`.
pub spec fn is_appended(now: State, was: State, append: Append, end: Size) -> Bool {
  start = append.after.size
  kept = max(start, was.committed)
  is_new = end > was.committed
    and append.entries.last() is some(last)
    and not is_mark_of(was.log, Mark { size: end, term: last.term })
  is_mark_of(was.log, append.after)
    and end == start + append.entries.size
    and identical(now, State { ..was, log: now.log, committed: now.committed })
    and now.committed == max(was.committed, min(append.committed, end))
    and now.log.size <= Size.max_items()
    and if is_new {
      kept <= was.log.size and now.log == was.log[..kept] + append.entries[kept - start..]
    } else {
      now.log == was.log
    }
}

proof fn appending_copies(world: World, was: State, now: State, append: Append, end: Size) {
  require is_sound(world), represents(world, was), is_appended(now, was, append, end)
  require world.leaders.has(was.term), is_part_of(log_of(world.logs, was.term), append)
  claim model.is_copy(now.log, was.log, log_of(world.logs, was.term), end)
  claim agree(now.log, was.log, was.committed)

  start = append.after.size
  if start > 0 { model.same_mark_same_start(world, was.id, was.term, start) }
  if was.committed > 0 {
    model.decided_is_kept(world, was.log, was.committed, was.term)
  }

  if append.entries.last() is some(last) {
    if is_mark_of(was.log, Mark { size: end, term: last.term }) {
      model.same_mark_same_start(world, was.id, was.term, end)
    }
  }
}

pub spec fn store(
  world: World,
  was: State,
  now: State,
  message: Message,
  append: Append,
  end: Size,
) -> World {
  opaque

  require is_sound(world), represents(world, was), is_truthful(world, message)
  require message.term == was.term, message.body == :append(append)
  require was.role is :follower, is_appended(now, was, append, end)
  claim is_move(result, world, was.id) and represents(result, now)
  claim acked(result.nodes[was.id], was.term) >= end

  term = was.term
  source = log_of(world.logs, term)
  prove world.leaders.has(term)
    and is_part_of(source, append)
    and is_decided(world, source, append.committed, term)
  proof appending_copies(world, was, now, append, end)
  after = with_node(world, was.id, model.with_copy(world.nodes[was.id], now.log, end))
  proof {
    model.store(world, was.id, now.log, end, after)
    if now.committed == was.committed {
      model.stays_decided(after, world, was.log, was.committed, term, now.log, now.committed, term)
    } else {
      model.stays_decided(
        after, world, source, append.committed, term, now.log, now.committed, term,
      )
    }
  }

  after
}

// What a node may say unprompted.
pub spec fn is_announcement(state: State, message: Message) -> Bool {
  message.from == state.id
    and message.to < state.nodes
    and message.term == state.term
    and match message.body {
      :ask_vote(end) => end.size == state.log.size and end.term == last_term(state.log)
      :append(append) => state.role is :leader(_)
        and is_part_of(state.log, append)
        and append.committed == state.committed
      else => false
    }
}

pub proof fn speaks_truly(world: World, state: State, message: Message) {
  require is_sound(world), represents(world, state), is_announcement(state, message)
  claim is_truthful(world, message)
}

// What a node may do with a message of its own term, and what it may answer.
spec fn is_handled(now: State, was: State, message: Message, answer: Body?) -> Bool {
  opaque
  match message.body {
    :ask_vote(end) => if answer is none {
      identical(now, was)
    } else {
      answer is some(:vote)
        and may_vote(was, message.from, end)
        and identical(now, State { ..was, voted_for: message.from })
    }
    :vote => answer is none and is_vote_counted(now, was, message.from)
    :append(append) => if answer is some(:stored(end)) {
      is_appended(now, as_follower(was, was.term), append, end)
    } else {
      answer is some(:refused(_)) and identical(now, as_follower(was, was.term))
    }
    :stored(size) => answer is none and is_ack_counted(now, was, message.from, size)
    :refused(_) => answer is none and is_ack_counted(now, was, message.from, 0)
  }
}

spec fn is_reply_to(reply: Message?, message: Message) -> Bool {
  if reply is some(it) {
    it.from == message.to and it.to == message.from and it.term == message.term
  }
}

pub spec fn is_received(now: State, was: State, message: Message, reply: Message?) -> Bool {
  if message.term < was.term { return identical(now, was) and reply is none }
  ready = if message.term > was.term { as_follower(was, message.term) } else { was }
  is_reply_to(reply, message) and is_handled(now, ready, message, reply?.body)
}

spec fn handle(world: World, was: State, now: State, message: Message, reply: Message?) -> World {
  opaque

  require is_sound(world), represents(world, was), is_truthful(world, message)
  require message.to == was.id, message.term == was.term
  require is_reply_to(reply, message), is_handled(now, was, message, reply?.body)
  claim is_move(result, world, was.id) and represents(result, now) and now.id == was.id
  claim if reply is some(answer) { is_truthful(result, answer) }

  proof no_move(world, was.id)
  prove message.from < was.nodes

  match message.body {
    :ask_vote(end) => if reply is none { world } else { give_vote(world, was, message, end) }
    :vote => count_vote(world, was, now, message.from)
    :append(append) => {
      following = step_down(world, was, was.term)
      some(:stored(end)) = reply?.body else return following
      proof stays_truthful(following, world, message)
      after = store(following, as_follower(was, was.term), now, message, append, end)
      proof two_moves(after, following, world, was.id)
      after
    }
    :stored(size) => {
      proof count_ack(world, was, now, message.from, size)
      world
    }
    :refused(_) => {
      proof count_ack(world, was, now, message.from, 0)
      world
    }
  }
}

pub spec fn receive(
  world: World,
  was: State,
  now: State,
  message: Message,
  reply: Message?,
) -> World {
  opaque

  require is_sound(world), represents(world, was), is_truthful(world, message)
  require message.to == was.id, is_received(now, was, message, reply)
  claim is_move(result, world, was.id) and represents(result, now) and now.id == was.id
  claim if reply is some(answer) { is_truthful(result, answer) }

  proof no_move(world, was.id)

  if message.term < was.term { return world }
  if message.term == was.term { return handle(world, was, now, message, reply) }

  entered = step_down(world, was, message.term)
  proof stays_truthful(entered, world, message)
  after = handle(entered, as_follower(was, message.term), now, message, reply)
  proof two_moves(after, entered, world, was.id)
  after
}
