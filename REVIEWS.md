# Reviews

## 2027-01-07, after `--fill-time`

Tried 4,000 random shifts, and checked each report and its totals against the files alone. They had
1 to 255 lanes, 1 to 9 nodes, every fault, up to 80% loss, fill times from 1 to 540 or none, and
weights at the sizes' edges. None gave a wrong carton, total or exit code, or a panic. None was
abandoned at 25% loss or less. A report has no closing times, so of those I only checked that each
lane's short cartons had time to wait their turn. Also tried odd option values, files that were
linked, piped, slow, cut short or oddly encoded, and eight-hour shifts with up to 255 sizes.

### Bug: an eight-hour shift with many sizes and lanes takes a quarter of an hour

    awk 'BEGIN { for (n = 1; n <= 255; n++) print n, 257 * n - 256, 257 * n }' > sizes
    awk 'BEGIN { while (n++ < 200000) print 1 + (n * 7919) % 65535 }' > crop
    tmp/main --sizes sizes --crop crop --lanes 255 --crashes 100 --fill-time 540

It should take well under a minute. README.md gives about 7 seconds for 200,000 fruit and 100
crashes, and only warns of having more sizes than lanes. Here each size has a lane, and there are
under 10,000 extra laps, so there's little more to log or replay than usual.

It took 786 seconds, with no output until the end, and then exited with 0. These were timed on a
shared machine, where README.md's own shift took 7 seconds.

| The same command | Seconds |
|-|-|
| as above | 786 |
| without `--fill-time` | 990 |
| with `--crashes 0` | 54 |
| without `--sizes` | 21 |

It shows below the limits too. With 100 sizes of 2 g each from 130 g, `--fruit 200000 --lanes 120
--crashes 100 --fill-time 540` took 144 seconds, and with 40 sizes on 50 lanes it took 26.

### For the owner to decide

These follow from what README.md or NOTES.md says, but could hurt a user.

1. **A carton goes on filling after its time is up,** from the fruit that's on its way. It's the
   open question in NOTES.md. With the size `50 200 249`, 100 fruit of 210 g and `--fill-time 1
   --crashes 0 --loss 0`, carton 7-1 ships with 32 fruit, though at most 11 can land in a second.
   With the size `255 200 249`, 20,000 such fruit and `--lanes 255`, 54 of 97 cartons ship full.
2. **A long fill time can need far more memory than README.md's 520 MB.** Its 20,000 fruit on one
   lane with `--fill-time 540` need 8.3 GB and over 4 minutes if they're spread over 255 sizes. On
   10 lanes they need 740 MB and 41 seconds.
3. **A comment hides whatever follows a lone carriage return.** Old Mac line ends aren't promised,
   and are usually refused. But the crop `# crop\r210\r260\r` is read as empty, and gives "Shipped 0
   of 0 fruit" with exit code 0. The sizes `3 200 249\n# big\r2 250 299\r` lose size 2, so its fruit
   is rejected with no warning.
4. **The rates of abandoning in NOTES.md depend on the nodes.** At 65% loss on 10 lanes, which it
   calls rare, seeds 1 to 40 gave no abandoned shift with 3 nodes, and 9 with `--nodes 9`.

### Slips that the claims allow

The program has none of these. I made each in a scratch copy, where all 172 claims were still proved
and the tests failed. README.md now calls these parts only tested.

- A leader ends a carton's time as soon as its lane reports, by calling `Replica.propose` itself.
  The rule against that is only a requirement of `Controller.choose`.
- An out-of-date idle timer marks a carton as out of time, so that its next landing ships it short.
- A node's clock runs at twice the speed, which halves each fill time.
- A fruit starts an empty carton, though a started one of its size has room.

## 2027-01-07, a second look

This went where the review above didn't: real closing times, more than 9 nodes, faults that come
back to back, and the program as it was before `--fill-time`.

- Ran 3,000 random shifts with 1 to 255 nodes, up to 140 faults, and up to 40% loss. A scratch
  copy printed when each fruit landed and each carton left, and gave the same reports as the real
  program. Of 135,000 cartons, none left short before its fill time or its 15 seconds. No timeline
  had a leader that was down, a missing fault or an outage of the wrong length. Two shifts were
  abandoned, which led to the bug below.
- In 3,000 more with no loss, I checked the cartons that started and left well clear of a fault. A
  successor carried on with the time that had run, or counted from its own restart, to within 2
  seconds.
- 543 shifts without `--fill-time`, and an eight-hour one, gave the same reports as the commit
  before that ticket. The eight-hour one was about as fast.
- Also tried up to 65,535 faults, odd file names, numbers that would wrap, closed standard streams
  and the program piped into itself, and found nothing wrong.

### Bug: after a run of partitions, two healthy nodes ship nothing for 10 minutes

    tmp/main --nodes 2 --lanes 255 --crashes 0 --partitions 600 --loss 0

It should ship all 300 fruit and exit with 0, in a second or so. The last partition ends at 1921.23s.
From then on both nodes are running and connected, and no packet is lost, so one of them should take
over and carry on, as SPEC.md says. The same command with `--nodes 1` or `--nodes 3` ships it all in
a tenth of a second, and so does `--nodes 2` with 600 crashes in place of the partitions.

It ran for 64 seconds, showed no "leads" line at all, and exited with 1:

    1916.63s: node 2 is cut off for 4.60s

    Shipped 0 of 300 fruit in 2516.63s. Cartons: 0 full, 0 short. Extra laps: 9136.
    grader: the shift was abandoned after 600s with no progress

Abandoning it follows NOTES.md. The bug is the 10 minutes without progress. It also shows with four
nodes, on the usual 10 lanes, and with far fewer partitions if packets are lost.

| Options | Shipped | Exit code | Seconds |
|-|-|-|-|
| `--nodes 2 --lanes 255 --partitions 20 --loss 30` | 0 of 300 | 1 | 3 |
| `--nodes 2 --lanes 255 --partitions 500` | 0 of 300 | 1 | 57 |
| `--nodes 4 --lanes 255 --partitions 2000 --loss 0` | 0 of 300 | 1 | 97 |
| `--nodes 2 --partitions 20000` | 0 of 300 | 1 | 16 |
| `--nodes 2 --lanes 255 --crashes 0 --partitions 300 --loss 0` | all, by 1607.17s | 0 | 26 |

NOTES.md calls abandoning rare at 30% loss on 255 lanes. With `--lanes 255 --loss 30 --nodes 2
--partitions 100`, 36 of seeds 1 to 100 were abandoned. None was with three nodes, or with no
partitions. I only saw it where the partitions come close together from the start of the shift. An
eight-hour shift on two nodes and 255 lanes, with 1,000 of them, shipped everything in 14 seconds.

### For the owner to decide

1. **With no fault, a carton can leave well after the 4 seconds that NOTES.md gives** for lane 10 in
   its open question. On 10 lanes with `--crashes 0 --loss 0` and fill times of 1 to 10, 7% of 53,000
   short cartons left more than 4 seconds after their time was up, and 128 more than 5.5. With
   `--fruit 1000 --seed 2163 --fill-time 5`, carton 1-4 left 14 seconds late. The ticket only allows
   for a fault or a lost packet, but even at `--loss 0` the network holds some packets up. These
   times come from the scratch copy, since a report has none.
2. **A crop can be left out with no warning.** `--crop a --crop b` grades only b and exits with 0,
   even if a doesn't exist. And if one pipe is named twice, as in `cat sizes | tmp/main --sizes
   /dev/stdin --crop /dev/stdin`, the crop is read as empty, with exit code 0.
