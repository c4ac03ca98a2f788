// The spec's promises. Each is about the real shift, with any options and at any moment.
import ../belt { distance_to_gate }
import ../controller { Controller }
import ../packing { Fruit, FruitId, Label }
import ../replica { NodeId }
import ../signals { Gate }
import ../simulation/machine { PackedCarton }
import ../simulation/shift { Shift }
import ./cartons
import ./history { disk_of, is_running }
import ./model

// No real carton exceeds its count, or mixes size classes.
pub proof fn real_cartons_keep_the_rules(shift: Shift, carton: PackedCarton) {
  require shift.machine.cartons().has(carton)

  claim carton.fruit.is_empty() or any class in shift.setup.sizes.classes {
    carton.fruit.size <= class.count
      and every fruit in carton.fruit { class.lightest <= fruit.grams <= class.heaviest }
  }

  cartons.real_carton_is_good(shift.machine, shift.history.furthest, carton)
}

// Each fruit in a real carton was assigned to it, by choices that are with a majority.
pub proof fn real_cartons_were_assigned(shift: Shift, carton: PackedCarton, fruit: Fruit) {
  require shift.machine.cartons().has(carton), carton.fruit.has(fruit)

  spec furthest = shift.history.furthest
  claim furthest.grader.packing.assigned.get(fruit.id) == carton.label
  claim 2 * shift.nodes.count(node => {
    model.agree(disk_of(node).log, furthest.replica.log, furthest.grader.applied)
  }) > shift.nodes.size

  history.furthest_is_with_a_majority(shift.history, shift.machine, shift.nodes)
}

spec fn fits_a_size(shift: Shift, fruit: Fruit) -> Bool {
  any class in shift.setup.sizes.classes { class.lightest <= fruit.grams <= class.heaviest }
}

// A fruit that fits a size is never rejected, and one that fits none never lands in a carton.
pub proof fn only_misfits_are_rejected(shift: Shift, fruit: Fruit) {
  claim if fits_a_size(shift, fruit) {
    not shift.machine.rejected.has(fruit)
  } else {
    every carton in shift.machine.cartons() { not carton.fruit.has(fruit) }
  }

  prove every carton in shift.machine.cartons() {
    if carton.fruit.has(fruit) { fits_a_size(shift, fruit) }
  } by {
    real_cartons_keep_the_rules(shift, carton)
  }
}

// No fruit is spilled.
pub proof fn nothing_is_spilled(shift: Shift) { claim shift.machine.spilled.is_empty() }

// A fruit is only ever found in the carton that a node assigned it, even if it has gone around.
// While it's on the belt, that carton waits in its lane.
pub proof fn assignments_are_kept(
  shift: Shift,
  id: NodeId,
  node: Controller,
  fruit: Fruit,
  label: Label,
) {
  require is_running(shift.nodes, id, node), node.grader.packing.assigned.get(fruit.id) == label

  claim every carton in shift.machine.cartons() {
    carton.label == label or not carton.fruit.has(fruit)
  }

  claim if shift.machine.is_carrying(fruit) { shift.machine.is_offering(label) }

  history.furthest_is_ahead(shift.history, shift.machine, shift.nodes, id, node)
  cartons.hand_on(shift.machine, shift.history.furthest, node)
  if shift.machine.is_carrying(fruit) {
    cartons.carton_waits(shift.machine, shift.history.furthest, fruit, label)
  }
}

spec fn is_graded(shift: Shift, fruit: Fruit) -> Bool {
  shipped = shift.machine.shipped.sum(carton => carton.fruit.count_of(fruit))
  rejected = shift.machine.rejected.count_of(fruit)
  if fits_a_size(shift, fruit) {
    shipped == 1 and rejected == 0
  } else {
    shipped == 0 and rejected == 1
  }
}

// A shift that's complete has shipped each fruit of its crop exactly once if it fits a size, and
// otherwise rejected it exactly once.
pub proof fn complete_shift_grades_all(shift: Shift, id: FruitId) {
  require shift.is_complete(), 1 <= id <= shift.machine.crop.size

  claim shift.machine.crop.get(id - 1) is some(grams) and is_graded(shift, Fruit { id, grams })

  machine.finished_has_graded_all(shift.machine, id)
  only_misfits_are_rejected(shift, Fruit { id, grams: shift.machine.crop[id - 1] })
}

// The machine only fires a gate that's armed, and a majority of the nodes' disks hold the weighing
// that puts a fruit over that gate at that moment. That goes for the bin's gate too.
pub proof fn armed_gates_rest_on_a_majority(shift: Shift, gate: Gate) {
  require shift.machine.armed.has(gate)

  claim 2 * shift.nodes.count(node => {
    disk_of(node).log.get(gate.choice)?.choice is some(:weighed(weighing))
      and weighing.position + distance_to_gate(gate.outlet) == gate.position
  }) > shift.nodes.size

  history.furthest_is_with_a_majority(shift.history, shift.machine, shift.nodes)
}

// The promise above starts once a command has armed its gate. This one adds that the choice is
// stored before the command is even sent, and that the majority holds the sender's very entry, with
// its fruit and its term. `Controller.sense` claims `may_fire` of each gate that it sends.
pub proof fn sent_gates_rest_on_a_majority(
  shift: Shift,
  id: NodeId,
  sender: Controller,
  gate: Gate,
) {
  require is_running(shift.nodes, id, sender), sender.may_fire(gate)

  claim 2 * shift.nodes.count(node => {
    disk_of(node).log.get(gate.choice) == sender.replica.log[gate.choice]
  }) > shift.nodes.size

  history.furthest_is_ahead(shift.history, shift.machine, shift.nodes, id, sender)
  history.furthest_is_with_a_majority(shift.history, shift.machine, shift.nodes)
}

// Nodes that have replayed as many choices are in identical states.
pub proof fn running_nodes_match(
  shift: Shift,
  a_id: NodeId,
  a: Controller,
  b_id: NodeId,
  b: Controller,
) {
  require is_running(shift.nodes, a_id, a), is_running(shift.nodes, b_id, b)
  require a.grader.applied == b.grader.applied

  claim identical(a.grader, b.grader)

  history.furthest_is_ahead(shift.history, shift.machine, shift.nodes, a_id, a)
  history.furthest_is_ahead(shift.history, shift.machine, shift.nodes, b_id, b)
  controller.same_choices_same_state(a, b)
}

// A node has replayed all that it knows to be committed.
pub proof fn running_nodes_keep_up(shift: Shift, id: NodeId, node: Controller) {
  require is_running(shift.nodes, id, node)

  claim node.grader.applied == node.replica.committed
}
