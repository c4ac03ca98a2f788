// The layout of the belt, which is a loop of cups. It passes the scale, then each lane's gate, and
// then returns. Distances are in cups.
import ./packing { Fruit, Lane }

// How many cups the belt has moved since the shift began.
pub type Position = Size

// A fruit, and where the belt was when it crossed the scale.
pub data Weighing { fruit: Fruit, position: Position }

pub const time_per_cup = 100ms

const scale_to_lanes = 10
const lane_width = 3
const return_length = 30

pub fn distance_to_gate(lane: Lane) -> Size { scale_to_lanes + lane_width * Int(lane) }

pub fn cup_count(lanes: Lane) -> Size { distance_to_gate(lanes) + return_length }

// Where the belt will be when this fruit is over the lane's gate.
pub fn Weighing.reaches_gate_at(self, lane: Lane) -> Int { @position + distance_to_gate(lane) }

expect Weighing { fruit: Fruit { id: 1, grams: 200 }, position: 100 }.reaches_gate_at(2) == 116
