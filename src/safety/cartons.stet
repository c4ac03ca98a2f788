// Ties a controller's idea of the cartons to the machine's real ones.
import ../belt { distance_to_gate }
import ../controller { Controller, replayed }
import ../grader { Choice, Grader, Setup }
import ../packing { Fruit, Label }
import ../replica { Entry }
import ../signals { Command, Gate }
import ../simulation/machine { Machine, PackedCarton, holds_fed_fruit_once }
import ./model { agree }

// Whatever these entries say of the machine really happened.
pub spec fn are_facts(machine: Machine, entries: [Entry]) -> Bool {
  every entry in entries { is_fact(machine, entry.choice) }
}

pub spec fn is_fact(machine: Machine, choice: Choice) -> Bool {
  opaque
  match choice {
    :weighed(weighing) => machine.has_weighed(weighing)
    :landed(id) => machine.has_left_belt(id)
    :carton_ready(label) => machine.has_offered(label)
    :carton_idle(_, _) | :carton_expired(_) | :took_over(_, _) => true
  }
}

pub proof fn facts_last(now: Machine, was: Machine) {
  require now.follows(was)
  claim every choice: Choice { not is_fact(was, choice) or is_fact(now, choice) }
}

// The grader only knows of real cartons and real fruit, and what it thinks has landed has.
spec fn is_informed(grader: Grader, machine: Machine) -> Bool {
  (every label, carton in grader.packing.cartons {
    machine.has_offered(label) and every fruit in carton.fruit { machine.has_fed(fruit) }
  })
    and every id, _ in grader.packing.assigned {
      grader.riders.has(id) or machine.has_left_belt(id)
    }
}

proof fn facts_inform(machine: Machine, setup: Setup, log: [Entry], count: Int) {
  require are_facts(machine, log)
  claim if replayed(setup, log, count) is some(grader) { is_informed(grader, machine) }

  if count > 0 { facts_inform(machine, setup, log, count - 1) }
}

// No assignment has changed, and no carton has opened again.
pub spec fn carries_on(now: Grader, was: Grader) -> Bool {
  (every id, label in was.packing.assigned { now.packing.assigned.get(id) == label })
    and every label: Label {
      not was.packing.is_closed(label) or now.packing.is_closed(label)
    }
}

proof fn replay_carries_on(setup: Setup, log: [Entry], later: Int, earlier: Int) {
  require 0 <= earlier <= later
  claim if replayed(setup, log, later) is some(now) {
    replayed(setup, log, earlier) is some(was) and carries_on(now, was)
  }

  if later > earlier { replay_carries_on(setup, log, later - 1, earlier) }
}

// This node has replayed all that the other has, and perhaps more.
pub spec fn is_ahead(node: Controller, other: Controller) -> Bool {
  identical(node.grader.setup, other.grader.setup)
    and node.grader.applied >= other.grader.applied
    and agree(node.replica.log, other.replica.log, other.grader.applied)
}

spec fn fits_no_size(node: Controller, fruit: Fruit) -> Bool {
  node.grader.setup.sizes.class_of(fruit.grams) is none
}

// What this node has replayed calls for the command. Unlike the right to send it, that lasts.
pub spec fn backs(node: Controller, command: Command) -> Bool {
  opaque
  match command {
    :fire(gate) => gate.choice < node.grader.applied
      and node.replica.log[gate.choice].choice is :weighed(weighing)
      and gate.position == weighing.position + distance_to_gate(gate.outlet)
      and (node.grader.packing.assigned.get(weighing.fruit.id)?.lane == gate.outlet
        or (gate.outlet == node.grader.setup.bin() and fits_no_size(node, weighing.fruit)))
    :eject(carton) => node.grader.packing.is_closed(carton)
  }
}

// The machine has only done what this node's replay calls for.
pub spec fn matches(machine: Machine, node: Controller) -> Bool {
  opaque
  are_facts(machine, node.replica.log)
    and machine.bin() == node.grader.setup.bin()
    and machine.spilled.is_empty()
    and (every fruit in machine.rejected { fits_no_size(node, fruit) })
    and (every gate in machine.armed { backs(node, :fire(gate)) })
    and (every label: Label {
      not machine.has_shipped(label) or node.grader.packing.is_closed(label)
    })
    and every carton in machine.cartons() {
      every fruit in carton.fruit { node.grader.packing.assigned.get(fruit.id) == carton.label }
    }
}

// A node that's further on backs all that an earlier one did.
pub proof fn hand_on(machine: Machine, node: Controller, earlier: Controller) {
  require is_ahead(node, earlier)
  claim carries_on(node.grader, earlier.grader)
  claim every command: Command { not backs(earlier, command) or backs(node, command) }
  claim if matches(machine, earlier) and are_facts(machine, node.replica.log) {
    matches(machine, node)
  }

  controller.replays_match(node, earlier, earlier.grader.applied)
  replay_carries_on(
    node.grader.setup, node.replica.log, node.grader.applied, earlier.grader.applied,
  )
  prove identical(
    replayed(node.grader.setup, node.replica.log, earlier.grader.applied),
    earlier.grader,
  )
}

pub proof fn obey(now: Machine, was: Machine, node: Controller, command: Command) {
  require matches(was, node), backs(node, command), now.has_obeyed(was, command)
  claim matches(now, node)

  facts_last(now, was)
}

// A fruit that's on the belt is still riding, so its carton is open and hasn't been taken away.
pub proof fn carton_waits(machine: Machine, node: Controller, fruit: Fruit, label: Label) {
  require matches(machine, node), machine.is_carrying(fruit)
  require node.grader.packing.assigned.get(fruit.id) == label
  claim machine.is_offering(label)

  facts_inform(machine, node.grader.setup, node.replica.log, node.grader.applied)
}

// The gate leads to the fruit's own carton, which is ready for it, or to the bin if it fits no
// size.
spec fn is_right_gate(machine: Machine, node: Controller, fruit: Fruit, gate: Gate) -> Bool {
  if gate.outlet == machine.bin() { return fits_no_size(node, fruit) }
  node.grader.packing.assigned.get(fruit.id) is some(carton)
    and carton.lane == gate.outlet
    and machine.is_offering(carton)
}

proof fn right_gate_is_below(machine: Machine, node: Controller, fruit: Fruit, gate: Gate) {
  require matches(machine, node), backs(node, :fire(gate))
  require machine.tipped_by(gate, machine.position + 1) == fruit
  claim is_right_gate(machine, node, fruit, gate)

  facts_inform(machine, node.grader.setup, node.replica.log, node.grader.applied)
  prove is_fact(machine, node.replica.log[gate.choice].choice)

  if node.grader.packing.assigned.get(fruit.id) is some(carton) {
    carton_waits(machine, node, fruit, carton)
  }
}

pub proof fn advance(now: Machine, was: Machine, node: Controller) {
  require matches(was, node), now.position == was.position + 1
  require now.follows(was), now.has_tipped(was, now.position)
  claim matches(now, node)

  facts_last(now, was)
  prove every gate in was.armed {
    if was.tipped_by(gate, now.position) is some(fruit) { is_right_gate(was, node, fruit, gate) }
  } by {
    if was.tipped_by(gate, now.position) is some(fruit) {
      right_gate_is_below(was, node, fruit, gate)
    }
  }
}

// A real carton holds some of the fruit that was assigned to it, so it keeps the same rules.
pub proof fn real_carton_is_good(machine: Machine, node: Controller, carton: PackedCarton) {
  require matches(machine, node), machine.cartons().has(carton)
  claim every fruit in carton.fruit {
    node.grader.setup.sizes.class_of(fruit.grams) is some(class)
      and class.fits(carton.fruit[0].grams)
      and carton.fruit.size <= class.count
  }

  facts_inform(machine, node.grader.setup, node.replica.log, node.grader.applied)
  holds_fed_fruit_once(machine, carton)
  if node.grader.packing.cartons.get(carton.label) is some(planned) {
    prove every fruit in carton.fruit { planned.fruit.has(fruit) }
    pigeonhole(carton.fruit, fruit => fruit, planned.fruit)
  }
}
