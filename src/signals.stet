// What passes between the grading machine and its controllers. Any signal may be lost, repeated or
// late, so each names the moment or the carton that it's about.
import ./belt { Outlet, Position, Weighing }
import ./packing { FruitId, Label }

// Every controller hears the sensors.
pub type Reading =
  | belt_at(Position)
  | weighed(Weighing)
  | lane(carton: Label, landed: List<FruitId>)  // The carton in a lane, and what has dropped in.

// Opens an outlet's gate when the belt reaches `position`. `choice` is the index in the log of the
// choice that it rests on.
pub data Gate { outlet: Outlet, position: Int, choice: Size }

pub type Command = fire(Gate) | eject(Label)
