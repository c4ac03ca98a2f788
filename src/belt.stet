// The layout of the belt, which is a loop of cups. It passes the scale, then each lane's gate, and
// the reject bin's as it starts to return. Distances are in cups.
import ./packing { Fruit, Lane }

// How many cups the belt has moved since the shift began.
pub type Position = Size

// Where a gate tips fruit. Outlets are numbered along the belt: each lane, and then the reject bin.
pub type Outlet = Int where 0 <= it <= 256

// A fruit, and where the belt was when it crossed the scale.
pub data Weighing { fruit: Fruit, position: Position }

pub const time_per_cup = 100ms

const scale_to_lanes = 10
const lane_width = 3
const return_length = 30

pub fn bin_outlet(lanes: Lane) -> Outlet { Int(lanes) + 1 }

pub fn distance_to_gate(outlet: Outlet) -> Size { scale_to_lanes + lane_width * outlet }

pub fn cup_count(lanes: Lane) -> Size { distance_to_gate(lanes) + return_length }

// Where the belt will be when this fruit is over the outlet's gate.
pub fn Weighing.reaches_gate_at(self, outlet: Outlet) -> Int {
  @position + distance_to_gate(outlet)
}

expect Weighing { fruit: Fruit { id: 1, grams: 200 }, position: 100 }.reaches_gate_at(2) == 116
