// What goes wrong during a shift, and when.
import random

pub type Fault =
  | leader_crash
  | any_crash  // A node that's picked at random, which may be the leader.
  | partition  // The leader is cut off from its peers, but can still work the gates.
  | blackout   // Every node crashes at once.

// A fault strikes once this many fruit have been fed, as soon as there's a leader.
pub data Planned { after_fruit: Size, fault: Fault }

// Spreads the faults over the shift at random, and returns them with the earliest last.
pub fn schedule(
  fruit: Size,
  crashes: u16,
  partitions: u16,
  blackouts: u16,
  edit rng: random.Rng,
) -> List<Planned> {
  var faults =
    List.filled_by(crashes, n => if n % 3 == 2 { Fault.any_crash } else { :leader_crash })
  faults.grow_by(partitions, :partition)
  faults.grow_by(blackouts, :blackout)
  planned = faults.map(fault => Planned { after_fruit: rng.below(fruit + 1), fault })
  planned.sorted_by(each => -each.after_fruit)
}

// How long a node stays down, or cut off.
pub fn outage(edit rng: random.Rng) -> Duration { Duration.from_ms(rng.between(200, 6000)) }
