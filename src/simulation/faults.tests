// Which faults strike, and which nodes they hit. shift.tests has how a shift recovers from them.
import server/scenarios { run_command }
import ../main { with_tool }
import ../replica { Term }

// The terms of the nodes that think they lead, and aren't cut off.
fn Shift.leading_terms(self) -> List<Term> {
  @nodes.filter_map(node => {
    if @is_cut_off(node.replica().id) { none } else { leading_term(node) }
  })
}

test "each fault that was asked for strikes, and each crashed node comes back" {
  shift = run(Plan { fruit: 60, crashes: 4, partitions: 2 })
  expect shift.events.count(((_, event)) => event is :crashed(_)) == 4
  expect shift.events.count(((_, event)) => event is :restarted(_)) == 4
  expect shift.events.count(((_, event)) => event is :cut_off(_, _)) == 2
  expect_all_shipped(shift)
}

// A fault is made due whenever a leader comes back from being cut off and finds a successor.
test "a fault that's meant for the leader never leaves a later one at work" (
  seed: u64,
  size: Few,
  loss: Few,
  is_crash: Bool,
) {
  var shift =
    Shift(Plan { fruit: 60, nodes: 3 + size, crashes: 0, partitions: 4, loss: 5 * loss, seed })
  var spare_faults = 4
  while not shift.is_over() {
    if spare_faults > 0 and shift.leading_terms().size > 1 {
      spare_faults -= 1
      fault: Fault = if is_crash { :leader_crash } else { :partition }
      shift.faults_to_come.push(PlannedFault { after_fruit: 0, fault })
    }

    seen = shift.events.size
    shift.step()
    for (_, event) in shift.events[seen..] {
      if event is :crashed(hit) | :cut_off(hit, _) {
        expect shift.leading_terms().all(term => term < shift.nodes[hit].replica().term)
      }
    }
  }
}

// Node 2 is back in touch at 3.57s, and hasn't heard of node 3's election by 3.60s.
test "a crash that's meant for the leader doesn't hit the one that it replaced" with scenarios {
  with_tool(() => {
    timeline = run_command("--fruit 30 --crashes 2 --partitions 2 --seed 29").stdout.lines()
    expect timeline[1] == "2.60s: node 2 is cut off for 0.97s"
    expect timeline[2] == "3.16s: node 3 leads, with 4 fruit bound for cartons (0 past the gate)"
    expect timeline[3] == "3.60s: node 3 crashes"
  })
}
