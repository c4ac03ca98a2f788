# Reviews

## 2027-01-07, after `--fill-time`

Tried 4,000 random shifts, and checked each report and its totals against the files alone. They had
1 to 255 lanes, 1 to 9 nodes, every fault, up to 80% loss, fill times from 1 to 540 or none, and
weights at the sizes' edges. None gave a wrong carton, total or exit code, or a panic. None was
abandoned at 25% loss or less. A report has no closing times, so of those I only checked that each
lane's short cartons had time to wait their turn. Also tried odd option values, files that were
linked, piped, slow, cut short or oddly encoded, and eight-hour shifts with up to 255 sizes.

### Bug: an eight-hour shift with many sizes and lanes takes a quarter of an hour

    awk 'BEGIN { for (n = 1; n <= 255; n++) print n, 257 * n - 256, 257 * n }' > sizes
    awk 'BEGIN { while (n++ < 200000) print 1 + (n * 7919) % 65535 }' > crop
    tmp/main --sizes sizes --crop crop --lanes 255 --crashes 100 --fill-time 540

It should take well under a minute. README.md gives about 7 seconds for 200,000 fruit and 100
crashes, and only warns of having more sizes than lanes. Here each size has a lane, and there are
under 10,000 extra laps, so there's little more to log or replay than usual.

It took 786 seconds, with no output until the end, and then exited with 0. These were timed on a
shared machine, where README.md's own shift took 7 seconds.

| The same command | Seconds |
|-|-|
| as above | 786 |
| without `--fill-time` | 990 |
| with `--crashes 0` | 54 |
| without `--sizes` | 21 |

It shows below the limits too. With 100 sizes of 2 g each from 130 g, `--fruit 200000 --lanes 120
--crashes 100 --fill-time 540` took 144 seconds, and with 40 sizes on 50 lanes it took 26.

### For the owner to decide

These follow from what README.md or NOTES.md says, but could hurt a user.

1. **A carton goes on filling after its time is up,** from the fruit that's on its way. It's the
   open question in NOTES.md. With the size `50 200 249`, 100 fruit of 210 g and `--fill-time 1
   --crashes 0 --loss 0`, carton 7-1 ships with 32 fruit, though at most 11 can land in a second.
   With the size `255 200 249`, 20,000 such fruit and `--lanes 255`, 54 of 97 cartons ship full.
2. **A long fill time can need far more memory than README.md's 520 MB.** Its 20,000 fruit on one
   lane with `--fill-time 540` need 8.3 GB and over 4 minutes if they're spread over 255 sizes. On
   10 lanes they need 740 MB and 41 seconds.
3. **A comment hides whatever follows a lone carriage return.** Old Mac line ends aren't promised,
   and are usually refused. But the crop `# crop\r210\r260\r` is read as empty, and gives "Shipped 0
   of 0 fruit" with exit code 0. The sizes `3 200 249\n# big\r2 250 299\r` lose size 2, so its fruit
   is rejected with no warning.
4. **The rates of abandoning in NOTES.md depend on the nodes.** At 65% loss on 10 lanes, which it
   calls rare, seeds 1 to 40 gave no abandoned shift with 3 nodes, and 9 with `--nodes 9`.

### Slips that the claims allow

The program has none of these. I made each in a scratch copy, where all 172 claims were still proved
and the tests failed. README.md now calls these parts only tested.

- A leader ends a carton's time as soon as its lane reports, by calling `Replica.propose` itself.
  The rule against that is only a requirement of `Controller.choose`.
- An out-of-date idle timer marks a carton as out of time, so that its next landing ships it short.
- A node's clock runs at twice the speed, which halves each fill time.
- A fruit starts an empty carton, though a started one of its size has room.
