// The rules by which nodes agree on one log of choices. They're Raft's, without its timers, which
// belong to the caller. Any message may be lost, repeated or delayed.
import ./grader { Choice }
import ./safety/controllers { has_proposed }
import ./safety/link { state_of }

pub type NodeId = Size
pub type Term = Size

pub data Entry { term: Term, choice: Choice }

// Identifies the start of a log, by its size and the term of its last entry.
pub data Mark { size: Size, term: Term }

// The leader's latest entries, where they go, and how much of its log is committed.
pub data Append { after: Mark, entries: List<Entry>, committed: Size }

pub type Body =
  | ask_vote(Mark)  // The candidate's log ends here.
  | vote
  | append(Append)
  | stored(Size)   // The follower has this much of the leader's log.
  | refused(Size)  // The entries don't follow on from its log. It's sure of this many.

pub data Message { from: NodeId, to: NodeId, term: Term, body: Body }

// What a leader knows of one node: how much of the log it has stored, and where to send from.
pub data Progress { stored: Size, next: Size }

pub type Role = follower | candidate(votes: List<Bool>) | leader(progress: List<Progress>)

// Everything but the role is on the node's disk before any message that depends on it is sent.
pub type Replica {
  pub readonly id: NodeId,
  pub readonly nodes: Size,
  pub readonly term: Term = 0,
  pub readonly voted_for: NodeId? = none,
  pub readonly log: List<Entry> = [],
  // This many entries are known to be with a majority for good, and may be acted on.
  pub readonly committed: Size = 0,
  pub readonly role: Role = :follower,
}
  claim @id < @nodes and @committed <= @log.size
  claim if @role is :leader(progress) { progress.size == @nodes }
  // What's committed is never changed or taken back.
  claim every method {
    old @committed <= @committed and every i in 0..old @committed { @log[i] == (old @log)[i] }
  }

pub fn Replica.new(id: NodeId, nodes: Size) -> Replica {
  require id < nodes

  Replica { id, nodes }
}

pub fn Replica.is_leader(self) -> Bool { @role is :leader(_) }

fn is_majority(count: Int, nodes: Size) -> Bool { count > nodes / 2 }

fn mark_at(log: [Entry], size: Size) -> Mark {
  Mark { size, term: if size == 0 { 0 } else { log[size - 1].term } }
}

fn has_mark(log: [Entry], mark: Mark) -> Bool {
  mark.size <= log.size and mark_at(log, mark.size) == mark
}

// Forgets all that wasn't on disk.
pub fn Replica.restart(edit self) { @role = :follower }

// Starts an election.
pub fn Replica.stand(edit self) {
  @term += 1
  @voted_for = @id
  @role = :candidate(List.filled(@nodes, false))
  @count_vote(@id)
}

// Adds a choice to the leader's log. It may be acted on once `committed` has passed it.
pub fn Replica.propose(edit self, choice: Choice) {
  require @is_leader()
  claim has_proposed(state_of(self), state_of(old self))

  @log.push(Entry { term: @term, choice })
  @count_stored(@id, @log.size)
}

// What this node has to tell a peer now. The caller asks again and again, which makes up for
// losses.
pub fn Replica.message_for(self, peer: NodeId) -> Message? {
  // However far behind the peer is, storing one message from its leader brings it up to date.
  claim if @is_leader() and peer != @id {
    result?.body is some(:append(append)) and append.after.size + append.entries.size == @log.size
  }

  if peer == @id { return none }
  body: Body = match @role {
    :follower => return none
    :candidate(_) => :ask_vote(mark_at(@log, @log.size))
    :leader(progress) => :append(@entries_from(progress[peer].next))
  }

  Message { from: @id, to: peer, term: @term, body }
}

// A limit on the entries would hold up a takeover, which is only stored after all that's before it.
fn Replica.entries_from(self, start: Size) -> Append {
  Append { after: mark_at(@log, start), entries: @log[start..], committed: @committed }
}

// Returns the reply, if there is one. Only a leader, or a candidate that gets the vote, has one.
pub fn Replica.receive(edit self, message: Message) -> Message? {
  if message.term < @term { return none }
  if message.term > @term { @enter_term(message.term) }
  var reply: Body? = none
  match message.body {
    :ask_vote(end) => reply = @consider_vote(message.from, end)
    :vote => @count_vote(message.from)
    :append(append) => reply = @follow(append)
    :stored(size) => @count_stored(message.from, size)
    :refused(size) => @resend_from(message.from, size)
  }

  Message { from: @id, to: message.from, term: @term, body: try reply }
}

fn Replica.enter_term(edit self, term: Term) {
  @term = term
  @voted_for = none
  @role = :follower
}

// A node votes once in a term, and never for a candidate whose log is behind its own.
fn Replica.consider_vote(edit self, candidate: NodeId, end: Mark) -> Body? {
  if @voted_for is some(other) and other != candidate { return none }
  own = mark_at(@log, @log.size)
  if (end.term, end.size) < (own.term, own.size) { return none }
  @voted_for = candidate
  :vote
}

fn Replica.count_vote(edit self, voter: NodeId) {
  :candidate(votes) = edit @role else return
  votes[voter] = true
  if is_majority(votes.count(is_given => is_given), @nodes) {
    @role = :leader(List.filled(@nodes, Progress { stored: 0, next: @log.size }))
  }
}

fn Replica.follow(edit self, append: Append) -> Body {
  @role = :follower
  if not has_mark(@log, append.after) { return :refused(@committed) }
  start = append.after.size
  end = start + append.entries.size

  // If the last entry is here already then so are the others, and a late message mustn't cut off
  // what has been stored since.
  if end > @committed
      and append.entries.last() is some(last)
      and not has_mark(@log, Mark { size: end, term: last.term }) {
    kept = max(start, @committed)
    @log.truncate(kept)
    @log.extend(append.entries[kept - start..])
  }

  @committed = max(@committed, min(append.committed, end))
  :stored(end)
}

fn Replica.count_stored(edit self, node: NodeId, size: Size) {
  :leader(progress) = edit @role else return
  stored = max(progress[node].stored, size)
  progress[node] = Progress { stored, next: stored }

  var end = @committed
  while end < @log.size and is_majority(progress.count(each => each.stored > end), @nodes) {
    invariant end == @committed or 2 * progress.count(each => each.stored >= end) > @nodes

    end += 1
  }

  // An earlier leader's entry can be overwritten even after it has reached a majority, so it's only
  // committed along with one of this leader's own.
  if mark_at(@log, end).term == @term { @committed = end }
}

fn Replica.resend_from(edit self, node: NodeId, size: Size) {
  if edit @role is :leader(progress) { progress[node].next = max(progress[node].stored, size) }
}
