// For each call of a controller, the steps that the model takes along with its replica.
import ../controller { after_proposing, after_receiving, after_restart, after_standing, extended }
import ../replica { Entry, Message, Replica }
import ./link { is_move, is_truthful, represents, state_of }
import ./model { World, is_sound }

// The model has moved on soundly, and still describes this replica.
pub spec fn is_step(after: World, before: World, replica: Replica) -> Bool {
  is_move(after, before, replica.id) and represents(after, state_of(replica))
}

pub spec fn restart(world: World, was: Replica, now: Replica) -> World {
  opaque

  require is_sound(world), represents(world, state_of(was)), identical(after_restart(was), now)
  claim is_step(result, world, now) and now.id == was.id

  link.step_down(world, state_of(was), was.term)
}

pub spec fn stand(world: World, was: Replica, now: Replica) -> World {
  opaque

  require is_sound(world), represents(world, state_of(was)), identical(after_standing(was), now)
  claim is_step(result, world, now) and now.id == was.id

  no_votes = List.filled(was.nodes, false)
  running = link.stand(world, state_of(was), no_votes)
  after =
    link.count_vote(running, link.as_candidate(state_of(was), no_votes), state_of(now), was.id)
  proof link.two_moves(after, running, world, was.id)
  after
}

pub spec fn receive(
  world: World,
  was: Replica,
  now: Replica,
  message: Message,
  reply: Message?,
) -> World {
  opaque

  require is_sound(world), represents(world, state_of(was))
  require is_truthful(world, message), message.to == was.id
  require after_receiving(was, message) is some((informed, answer))
    and identical(informed, now)
    and answer == reply
  claim is_step(result, world, now) and now.id == was.id
  claim if reply is some(answer) { is_truthful(result, answer) }

  link.receive(world, state_of(was), state_of(now), message, reply)
}

// The replica proposes each choice that takes it to this much of the log.
pub spec fn propose(world: World, was: Replica, now: Replica, log: [Entry], size: Int) -> World {
  opaque

  decreases size

  require is_sound(world),
    represents(world, state_of(was)),
    identical(extended(was, log, size), now)
  claim is_step(result, world, now) and now.id == was.id

  proof link.no_move(world, was.id)

  if size <= was.log.size { return world }
  middle = extended(was, log, size - 1) else return world
  before = propose(world, was, middle, log, size - 1)
  entry = Entry { term: middle.term, choice: log[size - 1].choice }
  prove identical(after_proposing(middle, entry.choice), now)
  after = link.propose(before, state_of(middle), entry)
  proof {
    stored = Size(middle.log.size + 1)
    link.count_ack(after, link.with_entry(state_of(middle), entry), state_of(now), was.id, stored)
    link.two_moves(after, before, world, was.id)
  }

  after
}
