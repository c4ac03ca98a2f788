# Notes

## Rules that must always hold
They hold for any sizes and any crop, whatever fails.

1. No fruit is assigned to two cartons.
2. No carton holds more than its count, or mixes size classes.
3. A carton is never taken away while a fruit is on its way to it. A fruit only lands in the carton
   that it was assigned, and none is spilled or lost.
4. A gate never fires on a choice that a majority has not stored. Nor does the reject bin's.
5. Controllers that have replayed the same number of choices are in identical states.
6. A takeover loses nothing: the same cartons go on filling, and fruit that has passed its gate
   goes around again.
7. A takeover gets one "leads" line, at the moment when its own node completes it. That's when the
   node, still leading, learns that a majority has stored it, and a node counts as leading until it
   hears of a later election. So a node that crashes or is replaced first gets no line for that
   attempt, then or later. Nor does a takeover get one if a later takeover has been shown by then,
   or is completed at the same moment, which is one 10 ms step.
8. A fruit that fits a size is never rejected, and one that fits none never lands in a carton.
9. The totals count each fruit of the crop exactly once.
10. No carton is closed short before its time is up. With `--fill-time`, more fruit of its size
    never extends that time.
11. Once the faults stop, and with no packet loss, a node takes over and the shift is finished,
    however many faults came before.
12. Whatever its line ends, each weight and size in a file is used, or the file is refused.

## Other rules
README.md gives the rest.

### Files
- A number in a file is digits alone, with no sign. A UTF-8 byte-order mark is skipped.
- A comment may be indented, and may be in any encoding, but can't follow a number on its line. Only
  the three usual line ends end a line, so a form feed or Unicode's line separator is part of a
  comment that it's in, and anywhere else gets the file refused.
- If both files are wrong, the message is about the sizes.
- A crop file changes only the weights. The seed gives it the timing and the faults that it would
  give a drawn crop of as many fruit.

### The belt and the cartons
- The belt never stops, even with no leader. It moves 10 cups a second, feeds about 7 fruit a
  second after a 2-second start, and takes 2 seconds to change a carton.
- A fruit joins the started carton of its size, if that has room and time left, or else starts the
  empty one that has waited longest. With neither, it goes around unassigned. So does a fruit whose
  weighing isn't logged.
- A fruit that goes around again keeps its carton, which waits a lap for it. A successor can't tell
  whether the old leader fired a gate, so giving the place away could overfill the carton.
- The reject bin's gate is where one more lane's would be, on the belt's way back to the scale. A
  reject never takes or waits for a lane, and isn't counted in a "leads" line. One that misses the
  gate goes around, which counts as an extra lap.
- Each node counts a carton's time for itself, from when it replays the landing that starts it, and
  the leader's count decides. A successor carries on with its own count, which starts afresh only if
  it restarts. Fruit joins the carton until the leader logs that its time is up. Nothing bounds how
  long after that the carton leaves, even with no fault and no loss, since a held-up packet can make
  a fruit miss its gate.

### Faults and takeovers
- A fault waits until there's a leader that isn't cut off, and lasts from 0.2 to 6 seconds. If
  several such nodes think they lead, a fault that's meant for the leader hits the latest elected.
- A cut-off node can still reach the sensors, the gates and any other node that's cut off. So if
  most are cut off, one of them can take over. A crash never loses what's on the node's disk.
- `--loss` applies to sensors and gates as well as to messages between nodes. Even at 0, one packet
  in 100 is repeated, and one in 100 is held up for as much as 2 seconds.
- A takeover's "past the gate" counts fruit that wasn't known to have landed, by where the successor
  had last heard that the belt was. Some of it has landed, and its lane reports that. The rest goes
  around. With heavy loss, a node that has just restarted may have heard nothing, and count too few.

### The end of a shift
- The 10 minutes before a shift is abandoned are the same however long the belt is, and waiting for
  a carton's time to be up counts toward them.
- Once its work is done, a shift runs on until every node is running and has replayed the whole log,
  or for 10 minutes if they never all have. The time in the summary includes that wait.
