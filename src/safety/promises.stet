// The spec's promises about several nodes, for controllers whose replicas belong to one cluster.
import ../controller { Controller }
import ../replica { NodeId }
import ../signals { Gate }
import ./cluster { Cluster }

spec fn is_node(group: Cluster, id: NodeId, node: Controller) -> Bool {
  id < group.nodes.size and identical(group.nodes[id], node.replica)
}

// A gate never fires on a choice that a majority has not stored. `Controller.sense` claims
// `may_fire` of each gate that it fires.
pub proof fn gates_rest_on_a_majority(group: Cluster, id: NodeId, node: Controller, gate: Gate) {
  require is_node(group, id, node), node.may_fire(gate)

  claim 2 * group.nodes.count(other => other.log.get(gate.choice) == node.replica.log[gate.choice])
    > group.nodes.size

  cluster.committed_is_with_a_majority(group, id)
}

// Nodes that have replayed as many choices are in identical states, whoever led and whatever
// failed.
pub proof fn followers_match(
  group: Cluster,
  a_id: NodeId,
  a: Controller,
  b_id: NodeId,
  b: Controller,
) {
  require is_node(group, a_id, a), is_node(group, b_id, b), a.grader.applied == b.grader.applied

  claim identical(a.grader, b.grader)

  cluster.committed_logs_agree(group, a_id, b_id)
  controller.same_choices_same_state(a, b)
}
