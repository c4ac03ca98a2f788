// Checks the rules from outside, against the nodes' disks and the machine's real cartons.
import ../belt { distance_to_gate }
import ../grader { Grader }
import ../packing { FruitId, Label }
import ../replica { Entry }
import ../signals { Gate }
import ../sizes { Sizes }
import ./machine { PackedCarton }

pub type Violation =
  | unstored_choice(Gate)
  | overfilled(Label)
  | mixed_sizes(Label)
  | wrong_carton(FruitId, Label)
  | wrongly_packed(FruitId, Label)
  | wrongly_rejected(FruitId)
  | spilled(FruitId)
  | diverged

pub Violation is Shown {
  fn text(self) -> Text {
    match self {
      :unstored_choice(gate) => "gate {gate.outlet} fired on a choice that a majority hadn't stored"
      :overfilled(carton) => "carton {carton} exceeds its count"
      :mixed_sizes(carton) => "carton {carton} mixes size classes"
      :wrong_carton(id, carton) => "fruit #{id} is in carton {carton}, but wasn't assigned to it"
      :wrongly_packed(id, carton) => "fruit #{id} is in carton {carton}, but fits no size"
      :wrongly_rejected(id) => "fruit #{id} was rejected, but fits a size"
      :spilled(id) => "fruit #{id} was tipped into a lane with no carton"
      :diverged => "two nodes replayed as many choices, and reached different states"
    }
  }
}

// Whether this log holds the weighing that the gate is fired for.
pub fn supports(log: [Entry], gate: Gate) -> Bool {
  log.get(gate.choice)?.choice is some(:weighed(weighing))
    and weighing.position + distance_to_gate(gate.outlet) == gate.position
}

pub fn check_carton(
  carton: PackedCarton,
  sizes: Sizes,
  assigned: Map<FruitId, Label>,
) -> List<Violation> {
  var violations = List<Violation>()
  classes = Set.of(carton.fruit.filter_map(fruit => sizes.class_of(fruit.grams)))
  if classes.size > 1 { violations.push(:mixed_sizes(carton.label)) }
  if classes.any(class => carton.fruit.size > class.count) {
    violations.push(:overfilled(carton.label))
  }

  for fruit in carton.fruit {
    if assigned.get(fruit.id) != carton.label {
      violations.push(:wrong_carton(fruit.id, carton.label))
    }

    if sizes.class_of(fruit.grams) is none {
      violations.push(:wrongly_packed(fruit.id, carton.label))
    }
  }

  violations
}

pub fn have_diverged(a: Grader, b: Grader) -> Bool { a.applied == b.applied and a != b }

// Like `have_diverged`, but of what's finished it only compares the counts. So its cost doesn't
// grow as the shift goes on.
pub fn are_diverging(a: Grader, b: Grader) -> Bool {
  if a.applied != b.applied { return false }
  a.riders != b.riders
    or a.rejects != b.rejects
    or a.packing.open != b.packing.open
    or a.packing.open.any(label => a.packing.cartons[label] != b.packing.cartons[label])
    or a.packing.cartons.size != b.packing.cartons.size
    or a.packing.assigned.size != b.packing.assigned.size
    or a.takeovers.size != b.takeovers.size
    or a.takeovers.last() != b.takeovers.last()
}
