// The options that describe a shift. The comments on a Plan's fields are what `--help` prints.
import cli
import ./network { Percent }

pub data Plan {
  fruit: u32? = none,  // how many avocados to draw and grade (300 by default)
  lanes: Lanes = 10,  // how many carton lanes the machine has
  nodes: Nodes = 3,  // how many controllers there are
  crashes: u16 = 3,  // how many crashes: two in three hit the leader, and the rest any node
  partitions: u16 = 0,  // how many times the leader is cut off from the other nodes
  blackouts: u16 = 0,  // how many times all of the nodes crash at once
  loss: Percent = 2,  // the percentage of packets that the network loses
  seed: u64 = 1,  // picks the crop, and the timing of everything
  fill_time: FillSeconds? = none,  // how many seconds a carton has to fill, from its first fruit
}

pub Plan is cli.Cli

pub type Lanes = Int where 1 <= it <= 255
pub type Nodes = Int where 1 <= it <= 255
pub type FillSeconds = Int where 1 <= it <= 540

// How many fruit are drawn if the plan doesn't say.
pub const usual_fruit = 300
