import random

// The proofs are about calls that return, and hold even for nodes that never commit anything. So
// this looks for panics, and for a cluster that can't recover.
fn Cluster.suffer(edit self, edit rng: random.Rng) {
  for step in 0..600 {
    id = rng.below(@nodes.size)
    match rng.below(40) {
      0 => @stand(id)
      1 => @restart(id)
      2..=7 => if @nodes[id].is_leader() { @propose(id, :landed(step)) }
      8..=19 => @send(id, rng.below(@nodes.size))
      20..=22 => if not @sent.is_empty() { @deliver(rng.below(@sent.size)) }
      else => if not @sent.is_empty() { @deliver(@sent.size - 1 - rng.below(min(3, @sent.size))) }
    }
  }
}

// Delivers one node's messages to all of the others, and their replies.
fn Cluster.broadcast(edit self, from: NodeId) {
  var next = @sent.size
  for to in 0..@nodes.size { @send(from, to) }
  while next < @sent.size {
    @deliver(next)
    next += 1
  }
}

// Each node stands in turn until one wins.
fn Cluster.elect(edit self) -> NodeId {
  for id in 0..@nodes.size {
    for _ in 0..=@nodes.map(node => node.term).sum() {
      if @nodes.all(node => node.term <= @nodes[id].term) { break }
      @stand(id)
    }

    @stand(id)
    @broadcast(id)
    if @nodes[id].is_leader() { return id }
  }

  panic("no node could win an election")
}

test "after any disorder, a cluster recovers with all that was committed" (seed: u64, extra: u8) {
  var rng = random.new(seed), cluster = Cluster(1 + extra % 5)
  cluster.suffer(edit rng)
  were_committed = cluster.nodes.map(node => copy node.log[..node.committed])

  leader = cluster.elect()
  cluster.propose(leader, :took_over(leader, 0))
  for _ in 0..5 { cluster.broadcast(leader) }

  log = cluster.nodes[leader].log
  expect cluster.nodes.all(node => node.log == log and node.committed == log.size)
  expect were_committed.all(start => log[..start.size] == start)
}
