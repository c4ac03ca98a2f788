// The events that a report begins with, and when a node is said to lead.
part of shift

pub type Event =
  | crashed(NodeId)
  | restarted(NodeId)
  | cut_off(node: NodeId, outage: Duration)
  | took_over(Takeover)

// A leader only commits up to an entry of its own term. So the newest takeover in any node's replay
// was completed by its own node, and in this step if it's new. Any other new one was left for a
// successor to commit, or is already out of date. This has to run before a fault strikes, since a
// crash loses the replay.
fn Shift.note_takeovers(edit self) {
  var newest: Takeover? = none
  for node in @nodes {
    :running(controller) = node else continue
    takeovers = controller.grader.takeovers
    if takeovers.size > @takeovers_seen {
      newest = takeovers.last()
      @takeovers_seen = takeovers.size
    }
  }

  if newest is some(takeover) { @events.push((@now, :took_over(takeover))) }
}
