# Notes

## Open questions about the spec
- **Should a longer belt wait longer before a shift is abandoned?** The limit is 10 minutes for any
  belt, which is 85 laps with 10 lanes but only 7 with 255. So one unlucky fruit can end a shift
  that would have finished, as in `--lanes 255 --loss 30 --seed 197`. The limit could be in laps.
- **Should nodes that are cut off at the same time reach each other?** Here they do, so two of three
  can complete a takeover while the report says that they're cut off. One of the owner's examples
  shows that (`--fruit 30 --crashes 0 --partitions 4 --seed 76`). Each could be alone instead.
- **Should "past the gate" be the true count?** Here it goes by the last belt position that the
  successor had heard. With heavy loss, a node that has just restarted may have heard none, and then
  the count is far too low: `--nodes 1 --loss 50 --seed 29` shows 0 of 33. The fruit still goes
  around. A node could wait to hear the belt before it stands, which would slow some takeovers.
- **Should the summary's time stop when the last carton leaves?** Here, as in the owner's examples,
  it includes the wait for every node to catch up. That's usually under a second, but can be 10
  minutes with many nodes and heavy loss.
- **Are shifts of many millions of fruit, or long ones with thousands of crashes, needed?** The log
  is never trimmed, so memory runs out long before `--fruit` reaches its limit, and each restart
  replays it all. Snapshots would cure the slow restarts and shrink the log.

## Rules that must always hold
1. No fruit is assigned to two cartons.
2. No carton holds more than its count, or mixes size classes.
3. A carton is never taken away while a fruit is on its way to it. A fruit only lands in the carton
   that it was assigned, and none is spilled or lost.
4. A gate never fires on a choice that a majority has not stored.
5. Controllers that have replayed the same number of choices are in identical states.
6. A takeover loses nothing: the same cartons go on filling, and fruit that has passed its gate
   goes around again.
7. A node that the report says leads is running, and has just taken over, at the time shown.
8. No two takeovers are shown at the same moment.
9. Every takeover that its own node completes is shown once, unless a later one has been shown by
   then.

## Other rules
- The sizes are the counts of a 4 kg carton. The classes start at 300 g (size 12), 260 g (14),
  230 g (16), 205 g (18) and 185 g (20). Anything lighter is size 24, so no fruit is rejected.
- A fruit joins the started carton of its size, or else starts the empty one that has waited
  longest. With neither, it goes around unassigned. So does a fruit whose weighing isn't logged.
- A fruit that goes around again keeps its carton, which waits a lap for it. A successor can't tell
  whether the old leader fired a gate, so giving the place away could overfill the carton.
- A carton is closed short once no fruit has landed in it for 15 seconds and none is on the way, so
  that another size can have the lane. That's also how the last cartons of a shift leave. A fault
  can make it later, since a restart sets a node's timers afresh, but never sooner.
- The belt never stops, even with no leader. It moves 10 cups a second, feeds about 7 fruit a
  second after a 2-second start, and takes 2 seconds to change a carton.
- A takeover's "past the gate" counts fruit that wasn't known to have landed, by where the successor
  had last heard that the belt was. Some of it has landed, and its lane reports that. The rest goes
  around.
- A node completes its takeover when, still leading, it learns that a majority has stored it. The
  "leads" line is printed at that moment. A node that crashes or is replaced first gets no line for
  that attempt, then or later, even if it leads again.
- A node counts as still leading until it hears of a later election. So one that has been outvoted
  and doesn't know it yet gets its line, unless a later takeover has been shown by then.
- An earlier takeover is never printed after a later one. If two are completed at the same moment,
  which is one 10 ms step, only the later is printed.
- A fault waits until there's a leader that isn't cut off, and lasts from 0.2 to 6 seconds. If
  several such nodes think they lead, a fault that's meant for the leader hits the latest elected.
- A cut-off node can still reach the sensors, the gates and any other node that's cut off. A crash
  never loses what's on the node's disk.
- `--loss` applies to sensors and gates as well as to messages between nodes. Even at 0, one packet
  in 100 is repeated, and one in 100 is held up for as much as 2 seconds.
- A shift is abandoned after 10 simulated minutes in which no fruit lands, no carton leaves and no
  fault strikes. With the usual 10 lanes, that's rare at 65% loss, and usual at 75%. With 255 lanes
  it's rare at 30%, and happens to about one shift in 15 at 50%.
- Once its work is done, a shift runs on until every node is running and has replayed the whole log,
  or for 10 minutes if they never all have. The time in the summary includes that wait.
- The simulator takes at most 255 nodes, 255 lanes, 65,535 of each fault and 2^32 - 1 fruit.
