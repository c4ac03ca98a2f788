# Notes

## Open questions about the spec
- **Does a fruit that goes around again keep its carton?** Here it does. A successor can't tell
  whether the old leader fired a gate, so giving the place away could overfill the carton, and
  giving the fruit a new one would assign it twice. The cost is that the carton waits a lap.
- **What are the size classes and counts?** The spec gives none. These are the counts of a 4 kg
  carton, 12 to 24, and every weight has a class, so no fruit is rejected.
- **May a carton leave with less than its count?** The spec only forbids more. Here a timer closes
  a carton that has stopped getting fruit, so that another size can have the lane.

## Rules that must always hold
1. No fruit is assigned to two cartons.
2. No carton holds more than its count, or mixes size classes.
3. A carton is never taken away while a fruit is on its way to it.
4. A gate never fires on a choice that a majority has not stored.
5. Controllers that have replayed the same number of choices are in identical states.
6. A takeover loses nothing: the same cartons go on filling, and fruit that has passed its gate
   goes around again.
