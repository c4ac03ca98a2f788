fn cluster(nodes: Size) -> List<Replica> { List.filled_by(nodes, id => Replica(id, nodes)) }

// Delivers one node's message to another, and then the reply.
fn talk(edit nodes: List<Replica>, from: NodeId, to: NodeId) {
  message = nodes[from].message_for(to) else return
  reply = nodes[to].receive(message) else return
  _ = nodes[from].receive(reply)
}

fn elect(edit nodes: List<Replica>, candidate: NodeId, voters: [NodeId]) {
  nodes[candidate].stand()
  for voter in voters { talk(edit nodes, candidate, voter) }
}

test "a candidate leads once more than half of the nodes have voted for it" {
  (size, needed) = each((1, 1), (2, 2), (3, 2), (4, 3), (5, 3))
  var nodes = cluster(size)
  nodes[0].stand()
  for voter in 1..needed {
    expect not nodes[0].is_leader()
    talk(edit nodes, 0, voter)
  }

  expect nodes[0].is_leader()
}

test "a repeated vote counts once" {
  var nodes = cluster(5)
  elect(edit nodes, 0, [1, 1, 1])
  expect not nodes[0].is_leader()
}

test "a node votes once in a term, even across a restart" {
  var nodes = cluster(3)
  elect(edit nodes, 0, [1])
  nodes[1].restart()
  elect(edit nodes, 2, [1])
  expect nodes.map(node => node.is_leader()) == [true, false, false]
}

test "a leader steps down when it hears of a later term" {
  var nodes = cluster(3)
  elect(edit nodes, 0, [1, 2])
  nodes[2].stand()
  elect(edit nodes, 2, [0])
  expect nodes.map(node => node.is_leader()) == [false, false, true]
}

// Twice is enough: the first message may be refused.
fn replicate(edit nodes: List<Replica>, leader: NodeId, followers: [NodeId]) {
  for follower in followers {
    for _ in 0..2 { talk(edit nodes, leader, follower) }
  }
}

fn choices(node: Replica) -> List<Choice> { node.log.map(entry => entry.choice) }

test "a choice is committed when a majority has stored it, and no sooner" {
  (size, needed) = each((1, 1), (2, 2), (3, 2), (4, 3), (5, 3))
  var nodes = cluster(size)
  elect(edit nodes, 0, List.filled_by(size, id => id))
  nodes[0].propose(:landed(1))
  for follower in 1..needed {
    expect nodes[0].committed == 0
    replicate(edit nodes, 0, [follower])
  }

  expect nodes[0].committed == 1
}

test "a node that lacks a committed choice isn't elected" {
  var nodes = cluster(3)
  elect(edit nodes, 0, [1])
  nodes[0].propose(:landed(1))
  replicate(edit nodes, 0, [1])
  nodes[2].stand()
  elect(edit nodes, 2, [0, 1])
  expect not nodes[2].is_leader()
}

test "a cut-off leader's choices are replaced by its successor's" {
  var nodes = cluster(3)
  elect(edit nodes, 0, [1, 2])
  for id in 1..=3 { nodes[0].propose(:landed(id)) }
  elect(edit nodes, 1, [2])
  nodes[1].propose(:landed(9))
  replicate(edit nodes, 1, [2, 0])
  expect nodes.all(node => choices(node) == [:landed(9)] and node.committed == 1)
}

test "a late message doesn't cut off what was stored after it" {
  var nodes = cluster(3)
  elect(edit nodes, 0, [1])
  nodes[0].propose(:landed(1))
  late = nodes[0].message_for(1) else panic("a leader always has a message")
  nodes[0].propose(:landed(2))
  talk(edit nodes, 0, 1)
  _ = nodes[1].receive(late)
  expect choices(nodes[1]) == [:landed(1), :landed(2)]
}

test "an earlier leader's choice is only committed along with a new one" {
  var nodes = cluster(3)
  elect(edit nodes, 0, [1])
  nodes[0].propose(:landed(1))
  elect(edit nodes, 0, [1])
  replicate(edit nodes, 0, [1, 2])
  expect nodes.all(node => node.log.size == 1 and node.committed == 0)

  nodes[0].propose(:took_over(0, 0))
  replicate(edit nodes, 0, [1])
  expect nodes[0].committed == 2
}

test "a node that's far behind catches up with one message" {
  var nodes = cluster(3)
  elect(edit nodes, 0, [1])
  for id in 0..200 { nodes[0].propose(:landed(id)) }
  talk(edit nodes, 0, 1)
  expect nodes[1].log == nodes[0].log and nodes[0].committed == 200
}
