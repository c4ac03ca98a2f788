// What goes wrong during a shift, when, and to which node.
part of shift

pub type Fault =
  | leader_crash
  | any_crash  // A node that's picked at random, which may be the leader.
  | partition  // The leader is cut off from its peers, but can still work the gates.
  | blackout   // Every node crashes at once.

// A fault strikes once this many fruit have been fed, as soon as there's a leader.
data PlannedFault { after_fruit: Size, fault: Fault }

// Spreads the faults over the shift at random, and returns them with the earliest last.
fn schedule_faults(plan: Plan, fruit: Size, edit rng: random.Rng) -> List<PlannedFault> {
  var faults =
    List.filled_by(plan.crashes, n => if n % 3 == 2 { Fault.any_crash } else { :leader_crash })
  faults.grow_by(plan.partitions, :partition)
  faults.grow_by(plan.blackouts, :blackout)
  planned = faults.map(fault => PlannedFault { after_fruit: rng.below(fruit + 1), fault })
  planned.sorted_by(each => -each.after_fruit)
}

// How long a node stays down, or cut off.
fn draw_outage(edit rng: random.Rng) -> Duration { Duration.from_ms(rng.between(200, 6000)) }

fn Shift.strike_if_due(edit self) {
  if @faults_to_come.last() is some(next)
      and next.after_fruit <= @machine.fed
      and @leader() is some(leader) {
    @strike(next.fault, leader)
    @faults_to_come.pop()
  }
}

// Of the leaders that aren't cut off, the latest elected. The others haven't heard of it yet.
fn Shift.leader(self) -> NodeId? {
  var leaders = List<NodeId>()
  for id, node in @nodes {
    if node is :running(it) and it.replica.is_leader() and not @is_cut_off(id) { leaders.push(id) }
  }

  leaders.max_by(id => @nodes[id].replica().term)
}

fn Shift.is_cut_off(self, id: NodeId) -> Bool { @now < @cut_off_until[id] }

fn Shift.strike(edit self, fault: Fault, leader: NodeId) {
  @progressed_at = @now
  running = List.filled_by(@nodes.size, id => id).filter(id => @nodes[id] is :running(_))
  match fault {
    :leader_crash => @crash(leader)
    :any_crash => @crash(running[@rng.below(running.size)])
    :blackout => for id in running { @crash(id) }
    :partition => {
      outage = draw_outage(edit @rng)
      @cut_off_until[leader] = @now + outage
      @events.push((@now, :cut_off(leader, outage)))
    }
  }
}

fn Shift.crash(edit self, id: NodeId) {
  @audit_state_quickly(id)  // The crash would wipe out any difference.
  @nodes[id] = :down(@nodes[id].replica(), @now + draw_outage(edit @rng))
  proof history.crash(@history, @machine, @nodes, old @nodes, id)
  @events.push((@now, :crashed(id)))
}
