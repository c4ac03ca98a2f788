// The rules by which nodes agree on one log of choices. They're Raft's, without its timers, which
// belong to the caller. Any message may be lost, repeated or delayed.
import ./grader { Choice }

pub type NodeId = Size
pub type Term = Size

pub data Entry { term: Term, choice: Choice }

// Identifies the start of a log, by its size and the term of its last entry.
pub data Mark { size: Size, term: Term }

pub type Body =
  | ask_vote(Mark)  // The candidate's log ends here.
  | vote

pub data Message { from: NodeId, to: NodeId, term: Term, body: Body }

pub type Role = follower | candidate(votes: List<Bool>) | leader

// Everything but the role is on the node's disk before any message that depends on it is sent.
pub type Replica {
  pub readonly id: NodeId,
  pub readonly nodes: Size,
  pub readonly term: Term = 0,
  pub readonly voted_for: NodeId? = none,
  pub readonly log: List<Entry> = [],
  pub readonly role: Role = :follower,
}

pub fn Replica.new(id: NodeId, nodes: Size) -> Replica {
  require id < nodes

  Replica { id, nodes }
}

pub fn Replica.is_leader(self) -> Bool { @role is :leader }

fn is_majority(count: Int, nodes: Size) -> Bool { count > nodes / 2 }

fn mark_at(log: [Entry], size: Size) -> Mark {
  Mark { size, term: if size == 0 { 0 } else { log[size - 1].term } }
}

// Forgets all that wasn't on disk.
pub fn Replica.restart(edit self) { @role = :follower }

// Starts an election.
pub fn Replica.stand(edit self) {
  @term += 1
  @voted_for = @id
  @role = :candidate(List.filled(@nodes, false))
  @count_vote(@id)
}

// What this node has to tell a peer now. The caller asks again and again, which makes up for
// losses.
pub fn Replica.message_for(self, peer: NodeId) -> Message? {
  if peer == @id { return none }
  body: Body = match @role {
    :follower | :leader => return none
    :candidate(_) => :ask_vote(mark_at(@log, @log.size))
  }

  Message { from: @id, to: peer, term: @term, body }
}

// Returns the reply, if there is one. Only a leader, or a candidate that gets the vote, has one.
pub fn Replica.receive(edit self, message: Message) -> Message? {
  if message.term < @term { return none }
  if message.term > @term { @enter_term(message.term) }
  body: Body = match message.body {
    :ask_vote(end) => try @consider_vote(message.from, end)
    :vote => {
      @count_vote(message.from)
      return none
    }
  }

  Message { from: @id, to: message.from, term: @term, body }
}

fn Replica.enter_term(edit self, term: Term) {
  @term = term
  @voted_for = none
  @role = :follower
}

// A node votes once in a term, and never for a candidate whose log is behind its own.
fn Replica.consider_vote(edit self, candidate: NodeId, end: Mark) -> Body? {
  if @voted_for is some(other) and other != candidate { return none }
  own = mark_at(@log, @log.size)
  if (end.term, end.size) < (own.term, own.size) { return none }
  @voted_for = candidate
  :vote
}

fn Replica.count_vote(edit self, voter: NodeId) {
  :candidate(votes) = edit @role else return
  votes[voter] = true
  if is_majority(votes.count(is_given => is_given), @nodes) { @role = :leader }
}
