import ./belt { Weighing }
import ./input { parse_sizes }
import ./packing { Fruit }
import ./replica { NodeId }
import ./sizes { Grams }

const setup = Setup { sizes: parse_sizes("12 300 400"), lanes: 1 }

// The gate of lane 1 is 13 cups from the scale, and the bin's is 16.
const carton = Label { lane: 1, number: 1 }

// Longer than any election timeout.
const timeout = 1s

fn weighed(id: FruitId, position: Position, grams: Grams = 320) -> Reading {
  :weighed(Weighing { fruit: Fruit { id, grams }, position })
}

fn fire(position: Int, choice: Size) -> Command { :fire(Gate { outlet: 1, position, choice }) }

// Moves one node's clock on, and lets it talk to one peer. The third node hears nothing.
fn talk(edit nodes: List<Controller>, from: NodeId, to: NodeId, after: Duration = heartbeat) {
  for message in nodes[from].tick(nodes[from].now + after) {
    if message.to == to and nodes[to].receive(message) is some(reply) {
      _ = nodes[from].receive(reply)
    }
  }
}

// Node 0 leads, knows of one empty carton, and has weighed a fruit that it has told nobody about.
fn cluster_with_fruit(grams: Grams = 320, fill_time: Duration? = none) -> List<Controller> {
  var nodes = List.filled_by(3, id => {
    Controller.boot(Setup { ..setup, fill_time }, Replica(id, 3), random.new(id), 0s)
  })

  talk(edit nodes, 0, 1, timeout)
  expect nodes[0].sense(:lane(carton, [])) == []
  talk(edit nodes, 0, 1)
  expect nodes[0].sense(weighed(1, 100, grams)) == []
  nodes
}

test "a gate waits until a majority has stored its choice, and only the leader fires it" {
  var nodes = cluster_with_fruit()
  expect nodes[0].sense(:belt_at(110)) == []
  talk(edit nodes, 0, 1)
  expect nodes[0].sense(:belt_at(111)) == [fire(113, 2)]
  talk(edit nodes, 0, 1)
  expect nodes[1].grader == nodes[0].grader
  expect nodes[1].sense(:belt_at(111)) == []
  expect nodes[0].sense(:belt_at(113)) == []
}

test "a successor fires the gate that the old leader chose" {
  var nodes = cluster_with_fruit()
  talk(edit nodes, 0, 1)
  talk(edit nodes, 1, 2, timeout)
  for _ in 0..2 { talk(edit nodes, 1, 2) }
  expect nodes[1].sense(:belt_at(111)) == [fire(113, 2)]
}

test "a successor that's too late for a gate fires it on the next lap" {
  var nodes = cluster_with_fruit()
  talk(edit nodes, 0, 1)
  _ = nodes[1].sense(:belt_at(120))
  talk(edit nodes, 1, 2, timeout)
  for _ in 0..2 { talk(edit nodes, 1, 2) }
  expect nodes[1].grader.takeovers.last()?.past_gate == 1

  _ = nodes[1].sense(weighed(1, 143))
  talk(edit nodes, 1, 2)
  expect nodes[1].sense(:belt_at(155)) == [fire(156, 4)]
}

test "a lane's news is logged once, however often it's heard before it's committed" {
  var nodes = cluster_with_fruit()
  talk(edit nodes, 0, 1)
  next = Label { lane: 2, number: 1 }
  for _ in 0..3 {
    for reading in [Reading.lane(carton, [1]), :lane(next, [])] { _ = nodes[0].sense(reading) }
  }

  replica = nodes[0].replica
  expect replica.log[replica.committed..].map(entry => entry.choice)
    == [:landed(1), :carton_ready(next)]
}

test "a restarted node rebuilds its state from its own disk" {
  var nodes = cluster_with_fruit()
  talk(edit nodes, 0, 1)
  restarted = Controller.boot(setup, nodes[0].replica, random.new(0), 5s)
  expect restarted.grader == nodes[0].grader and restarted.grader.riders.has(1)
  expect not restarted.replica.is_leader()
}

test "the bin's gate waits for a majority too, and a successor fires it" {
  to_bin: Command = :fire(Gate { outlet: 2, position: 116, choice: 2 })
  var nodes = cluster_with_fruit(grams: 401)
  expect nodes[0].sense(:belt_at(112)) == []
  talk(edit nodes, 0, 1)
  expect nodes[0].sense(:belt_at(113)) == [to_bin]
  talk(edit nodes, 1, 2, timeout)
  for _ in 0..2 { talk(edit nodes, 1, 2) }
  expect nodes[1].sense(:belt_at(115)) == [to_bin]
  expect nodes[1].sense(:belt_at(116)) == []
}
