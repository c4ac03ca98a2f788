// Checks the rules from outside, against the nodes' disks and the machine's real cartons.
part of shift

const time_between_comparisons = 1s

pub type Violation =
  | unstored_choice(Gate)
  | overfilled(Label)
  | mixed_sizes(Label)
  | wrong_carton(FruitId, Label)
  | wrongly_packed(FruitId, Label)
  | wrongly_rejected(FruitId)
  | spilled(FruitId)
  | diverged

pub Violation is Shown {
  fn text(self) -> Text {
    match self {
      :unstored_choice(gate) => "gate {gate.outlet} fired on a choice that a majority hadn't stored"
      :overfilled(carton) => "carton {carton} exceeds its count"
      :mixed_sizes(carton) => "carton {carton} mixes size classes"
      :wrong_carton(id, carton) => "fruit #{id} is in carton {carton}, but wasn't assigned to it"
      :wrongly_packed(id, carton) => "fruit #{id} is in carton {carton}, but fits no size"
      :wrongly_rejected(id) => "fruit #{id} was rejected, but fits a size"
      :spilled(id) => "fruit #{id} was tipped into a lane with no carton"
      :diverged => "two nodes replayed as many choices, and reached different states"
    }
  }
}

// This is checked as the command is sent, since the choice may spread before the gate is due.
fn Shift.audit_gate(edit self, gate: Gate) {
  copies = @nodes.count(node => supports(node.replica().log, gate))
  if 2 * copies <= @nodes.size { @violations.push(:unstored_choice(gate)) }
}

// Whether this log holds the weighing that the gate is fired for.
fn supports(log: [Entry], gate: Gate) -> Bool {
  log.get(gate.choice)?.choice is some(:weighed(weighing))
    and weighing.position + distance_to_gate(gate.outlet) == gate.position
}

fn Shift.audit_nodes_that_are_due(edit self) {
  for id in 0..@nodes.size {
    if @now >= @compare_at[id] { @audit_state_quickly(id) }
  }
}

// Compares a node with the first other one that has replayed as many choices. If there's none, its
// comparison stays due.
fn Shift.audit_state_quickly(edit self, id: NodeId) {
  :running(own) = @nodes[id] else return
  for peer, node in @nodes {
    if peer != id and node is :running(other) and other.grader.applied == own.grader.applied {
      if quick_comparison_differs(own.grader, other.grader) { @violations.push_unique(:diverged) }
      for each in [id, peer] { @compare_at[each] = @now + time_between_comparisons }
      return
    }
  }
}

// Like the whole comparison, but of what's finished it only compares the counts. So its cost
// doesn't grow as the shift goes on.
fn quick_comparison_differs(a: Grader, b: Grader) -> Bool {
  if a.applied != b.applied { return false }
  a.riders != b.riders
    or a.rejects != b.rejects
    or a.packing.open != b.packing.open
    or a.packing.open.any(label => a.packing.cartons[label] != b.packing.cartons[label])
    or a.packing.cartons.size != b.packing.cartons.size
    or a.packing.assigned.size != b.packing.assigned.size
    or a.takeovers.size != b.takeovers.size
    or a.takeovers.last() != b.takeovers.last()
}

fn Shift.audit_the_end(edit self) {
  @audit_whole_states()
  @audit_cartons()
  @audit_spills()
  @audit_bin()
}

fn Shift.audit_whole_states(edit self) {
  for id, node in @nodes {
    :running(a) = node else continue
    if @nodes[..id].any(
      other => other is :running(b) and whole_comparison_differs(a.grader, b.grader)
    ) {
      @violations.push_unique(:diverged)
    }
  }
}

// Whether two graders have replayed as many choices, and yet aren't the same.
fn whole_comparison_differs(a: Grader, b: Grader) -> Bool { a.applied == b.applied and a != b }

// Compares the real cartons with a fresh replay of the longest committed log.
fn Shift.audit_cartons(edit self) {
  node = @nodes.max_by(node => node.replica().committed) else panic("a plan has at least one node")
  var grader = Grader(copy @setup)
  for entry in node.replica().log[..node.replica().committed] { grader.apply(entry.choice) }
  for carton in @machine.shipped + @machine.unshipped() {
    @violations.append(check_carton(carton, @setup.sizes, grader.packing.assigned))
  }
}

fn check_carton(
  carton: PackedCarton,
  sizes: Sizes,
  assigned: Map<FruitId, Label>,
) -> List<Violation> {
  var violations = List<Violation>()
  classes = Set.of(carton.fruit.filter_map(fruit => sizes.class_of(fruit.grams)))
  if classes.size > 1 { violations.push(:mixed_sizes(carton.label)) }
  if classes.any(class => carton.fruit.size > class.count) {
    violations.push(:overfilled(carton.label))
  }

  for fruit in carton.fruit {
    if assigned.get(fruit.id) != carton.label {
      violations.push(:wrong_carton(fruit.id, carton.label))
    }

    if sizes.class_of(fruit.grams) is none {
      violations.push(:wrongly_packed(fruit.id, carton.label))
    }
  }

  violations
}

fn Shift.audit_spills(edit self) {
  for fruit in @machine.spilled { @violations.push(:spilled(fruit.id)) }
}

fn Shift.audit_bin(edit self) {
  for fruit in @machine.rejected {
    if @setup.sizes.class_of(fruit.grams) is not none {
      @violations.push(:wrongly_rejected(fruit.id))
    }
  }
}
