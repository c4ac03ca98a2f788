fn cluster(nodes: Size) -> List<Replica> { List.filled_by(nodes, id => Replica(id, nodes)) }

// Delivers one node's message to another, and then the reply.
fn talk(edit nodes: List<Replica>, from: NodeId, to: NodeId) {
  message = nodes[from].message_for(to) else return
  reply = nodes[to].receive(message) else return
  _ = nodes[from].receive(reply)
}

fn elect(edit nodes: List<Replica>, candidate: NodeId, voters: [NodeId]) {
  nodes[candidate].stand()
  for voter in voters { talk(edit nodes, candidate, voter) }
}

test "a candidate leads once more than half of the nodes have voted for it" {
  (size, needed) = each((1, 1), (2, 2), (3, 2), (4, 3), (5, 3))
  var nodes = cluster(size)
  nodes[0].stand()
  for voter in 1..needed {
    expect not nodes[0].is_leader()
    talk(edit nodes, 0, voter)
  }

  expect nodes[0].is_leader()
}

test "a repeated vote counts once" {
  var nodes = cluster(5)
  elect(edit nodes, 0, [1, 1, 1])
  expect not nodes[0].is_leader()
}

test "a node votes once in a term, even across a restart" {
  var nodes = cluster(3)
  elect(edit nodes, 0, [1])
  nodes[1].restart()
  elect(edit nodes, 2, [1])
  expect nodes.map(node => node.is_leader()) == [true, false, false]
}

test "a leader steps down when it hears of a later term" {
  var nodes = cluster(3)
  elect(edit nodes, 0, [1, 2])
  nodes[2].stand()
  elect(edit nodes, 2, [0])
  expect nodes.map(node => node.is_leader()) == [false, false, true]
}
