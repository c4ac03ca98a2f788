// For each thing that a replica does, the step that the model takes along with it.
part of link

pub spec fn as_follower(state: State, term: Term) -> State {
  voted_for = if term == state.term { state.voted_for } else { none }
  State { ..state, term, voted_for, role: :follower }
}

pub spec fn step_down(world: World, was: State, term: Term) -> World {
  opaque

  require is_sound(world), represents(world, was), term >= was.term
  claim is_move(result, world, was.id) and represents(result, as_follower(was, term))

  after = with_node(world, was.id, Node { ..world.nodes[was.id], term, standing: :follower })
  proof model.advance(world, was.id, term, :follower, after)
  proof model.stays_decided(
    after, world, was.log, was.committed, was.term, was.log, was.committed, term,
  )
  after
}

pub spec fn as_candidate(state: State, votes: List<Bool>) -> State {
  require state.term < Size.largest(), votes.size <= Size.max_items()

  State { ..state, term: state.term + 1, voted_for: state.id, role: :candidate(votes) }
}

// A node enters the next term as a candidate, and votes for itself.
pub spec fn stand(world: World, was: State, votes: List<Bool>) -> World {
  opaque

  require is_sound(world), represents(world, was), was.term < Size.largest()
  require votes.size == was.nodes <= Size.max_items(), every is_given in votes { not is_given }
  claim is_move(result, world, was.id) and represents(result, as_candidate(was, votes))

  id = was.id
  term = Term(was.term + 1)
  running = with_node(world, id, Node { ..world.nodes[id], term, standing: :candidate })
  proof model.advance(world, id, term, :candidate, running)
  prove world.nodes[id].votes.get(term) is none
  after = with_node(running, id, model.with_vote(running.nodes[id], id))
  proof {
    model.vote(running, id, id, after)
    two_moves(after, running, world, id)
    model.stays_decided(
      after, world, was.log, was.committed, was.term, was.log, was.committed, term,
    )
  }

  after
}

pub spec fn may_vote(state: State, candidate: NodeId, end: Mark) -> Bool {
  own = last_term(state.log)
  (state.voted_for else candidate) == candidate
    and (end.term > own or (end.term == own and end.size >= state.log.size))
}

pub spec fn give_vote(world: World, was: State, request: Message, end: Mark) -> World {
  opaque

  require is_sound(world), represents(world, was), is_truthful(world, request)
  require request.term == was.term, request.body == :ask_vote(end), may_vote(was, request.from, end)
  claim is_move(result, world, was.id)
  claim represents(result, State { ..was, voted_for: request.from })

  after = with_node(world, was.id, model.with_vote(world.nodes[was.id], request.from))
  proof model.vote(world, was.id, request.from, after)
  proof knowledge_lasts(after, world, was)
  after
}

pub spec fn is_vote_counted(now: State, was: State, voter: NodeId) -> Bool {
  :candidate(votes) = was.role else return identical(now, was)
  if voter >= votes.size { return false }
  counted = votes.with_item_at(voter, true)
  identical(now, State { ..was, role: now.role }) and match now.role {
    :follower => false
    :candidate(kept) => kept == counted
    :leader(progress) => 2 * counted.count(is_given => is_given) > was.nodes
      and progress.size == was.nodes
      and every each in progress { each.stored == 0 }
  }
}

proof fn counted_votes_win(nodes: [Node], votes: [Bool], id: NodeId, term: Term) {
  require votes.size == nodes.size
  require every voter, node in nodes {
    if votes[voter] { node.votes.get(term) == id }
  }

  claim votes.count(is_given => is_given) <= nodes.count(node => node.votes.get(term) == id)
}

pub spec fn count_vote(world: World, was: State, now: State, voter: NodeId) -> World {
  opaque

  require is_sound(world), represents(world, was), is_vote_counted(now, was, voter)
  require voter < was.nodes, world.nodes[voter].votes.get(was.term) == was.id
  claim is_move(result, world, was.id) and represents(result, now)

  proof no_move(world, was.id)

  :candidate(votes) = was.role else return world
  if now.role is :candidate(_) { return world }

  proof counted_votes_win(world.nodes, votes.with_item_at(voter, true), was.id, was.term)
  after = model.with_leader(world, was.id)
  proof model.elect(world, was.id, after)
  proof knowledge_lasts(after, world, was)
  after
}
