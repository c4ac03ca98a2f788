# Notes

## Rules that must always hold
They hold for any sizes and any crop, whatever fails.

1. No fruit is assigned to two cartons.
2. No carton holds more than its count, or mixes size classes.
3. A carton is never taken away while a fruit is on its way to it. A fruit only lands in the carton
   that it was assigned, and none is spilled or lost.
4. A gate never fires on a choice that a majority has not stored. Nor does the reject bin's.
5. Controllers that have replayed the same number of choices are in identical states.
6. A takeover loses nothing: the same cartons go on filling, and fruit that has passed its gate
   goes around again.
7. A node that the report says leads is running, and has just taken over, at the time shown.
8. No two takeovers are shown at the same moment.
9. Every takeover that its own node completes is shown once, unless a later one has been shown by
   then.
10. A fruit that fits a size is never rejected, and one that fits none never lands in a carton.
11. The totals count each fruit of the crop exactly once.
12. With `--fill-time`, no carton is closed short before its time is up.
13. More fruit of its size never extends a carton's time.
14. Once the faults stop, and with no packet loss, a node takes over and the shift is finished,
    however many faults came before.
15. Whatever its line ends, each weight and size in a file is used, or the file is refused.

## Other rules
- Without `--sizes`, the sizes are the counts of a 4 kg carton. They start at 300 g (size 12), 260 g
  (14), 230 g (16), 205 g (18), 185 g (20) and 1 g (24), and leave no gap, so no fruit is rejected.
- A number in a file is digits alone, with no sign. A comment may be indented, and may be in any
  encoding, but can't follow a number on its line. A UTF-8 byte-order mark is skipped.
- Only the three usual line ends end a line. A form feed or Unicode's line separator is part of a
  comment that it's in, and anywhere else gets the file refused.
- If both files are wrong, the message is about the sizes.
- A crop file changes only the weights. The seed gives it the timing and the faults that it would
  give a drawn crop of as many fruit.
- The reject bin's gate is where one more lane's would be, on the belt's way back to the scale. A
  reject never takes or waits for a lane, and isn't counted in a "leads" line. One that misses the
  gate goes around, which counts as an extra lap.
- The report lists the rejects after any cartons that are still in their lanes. Its summary leaves
  them out of the first number alone, so a crop of 11 with 2 rejects gives "Shipped 9 of 11 fruit".
- A fruit joins the started carton of its size, if that has room and time left, or else starts the
  empty one that has waited longest. With neither, it goes around unassigned. So does a fruit whose
  weighing isn't logged.
- A fruit that goes around again keeps its carton, which waits a lap for it. A successor can't tell
  whether the old leader fired a gate, so giving the place away could overfill the carton.
- Without `--fill-time`, a carton is closed short once no fruit has landed in it for 15 seconds and
  none is on the way, so that another size can have the lane. That's also how the last cartons of a
  shift leave. A fault can make it later, since a restart sets a node's timers afresh, but never
  sooner.
- With `--fill-time`, each node counts a carton's time from when it replays the first landing in it,
  and the leader's count decides. A successor carries on with its own count, which starts afresh
  only if it restarts. Fruit joins the carton until the leader logs that its time is up.
- Nothing bounds how long after its time is up a carton leaves, even with no fault and no loss.
  Fruit that's on its way needs up to 4 seconds to reach lane 10, and 78 to reach lane 255. A
  held-up packet can also make one miss its gate, and each miss costs a lap, which is 7 seconds on
  10 lanes. There, with fill times of 1 to 10, half of the short cartons left within about 2 seconds
  and 99% within 5. With `--fruit 1000 --seed 2163 --fill-time 5 --crashes 0 --loss 0`, carton 1-4
  leaves 14 seconds late.
- Waiting for a carton's time to be up isn't progress, so it counts toward abandoning the shift.
- The belt never stops, even with no leader. It moves 10 cups a second, feeds about 7 fruit a
  second after a 2-second start, and takes 2 seconds to change a carton.
- A takeover's "past the gate" counts fruit that wasn't known to have landed, by where the successor
  had last heard that the belt was. Some of it has landed, and its lane reports that. The rest goes
  around. With heavy loss, a node that has just restarted may have heard nothing, and count too few.
- A node completes its takeover when, still leading, it learns that a majority has stored it. The
  "leads" line is printed at that moment. A node that crashes or is replaced first gets no line for
  that attempt, then or later, even if it leads again.
- A node counts as still leading until it hears of a later election. So one that has been outvoted
  and doesn't know it yet gets its line, unless a later takeover has been shown by then.
- An earlier takeover is never printed after a later one. If two are completed at the same moment,
  which is one 10 ms step, only the later is printed.
- A fault waits until there's a leader that isn't cut off, and lasts from 0.2 to 6 seconds. If
  several such nodes think they lead, a fault that's meant for the leader hits the latest elected.
- A cut-off node can still reach the sensors, the gates and any other node that's cut off. So if
  most are cut off, one of them can take over. A crash never loses what's on the node's disk.
- `--loss` applies to sensors and gates as well as to messages between nodes. Even at 0, one packet
  in 100 is repeated, and one in 100 is held up for as much as 2 seconds.
- A shift is abandoned after 10 simulated minutes in which no fruit lands in a carton or the bin, no
  carton leaves and no fault strikes, however long the belt is. How often depends on the nodes as
  well as the loss. This many of seeds 1 to 100 are abandoned:

  | Lanes | Loss | 2 nodes | 3 nodes | 9 nodes |
  |-|-|-|-|-|
  | 10 | 65% | 2 | 0 | 19 |
  | 10 | 75% | 100 | 94 | 100 |
  | 255 | 30% | 0 | 0 | 0 |
  | 255 | 50% | 6 | 6 | 8 |

- Once its work is done, a shift runs on until every node is running and has replayed the whole log,
  or for 10 minutes if they never all have. The time in the summary includes that wait.
- The simulator takes at most 255 nodes, 255 lanes, 65,535 of each fault and 2^32 - 1 fruit.
