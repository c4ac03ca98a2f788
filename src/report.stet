// Describes a shift. The cartons are the machine's real ones, and not a controller's idea of them.
import ./simulation/machine { PackedCarton }
import ./simulation/shift { Event, Shift }
import ./sizes { Sizes }

pub fn describe(shift: Shift) -> Text {
  sizes = shift.setup.sizes
  events = shift.events.map(((time, event)) => "{seconds(time)}: {describe_event(event)}\n")
  cartons = shift.machine.shipped.map(carton => describe_carton(carton, sizes))
    + shift.machine.unshipped().map(carton => "still in its lane: {describe_carton(carton, sizes)}")
  [events.join(""), cartons.join(""), summary(shift)].filter(part => not part.is_empty()).join("\n")
}

fn summary(shift: Shift) -> Text {
  shipped = shift.machine.shipped
  packed = shipped.sum(carton => carton.fruit.size)
  short = shipped.count(carton => not carton.is_full(shift.setup.sizes))
  "Shipped {packed} of {shift.plan.fruit} fruit in {seconds(shift.now)}. "
    + "Cartons: {shipped.size - short} full, {short} short. Extra laps: {shift.machine.laps}.\n"
}

fn seconds(time: Duration) -> Text { "{time.float_seconds().to_fixed(2)}s" }

// People count nodes from 1.
fn describe_event(event: Event) -> Text {
  match event {
    :crashed(node) => "node {node + 1} crashes"
    :restarted(node) => "node {node + 1} restarts"
    :cut_off(node, outage) => "node {node + 1} is cut off for {seconds(outage)}"
    :took_over(found) => "node {found.node + 1} leads, with {found.riders} fruit bound for cartons"
      + " ({found.past_gate} past the gate)"
  }
}

fn describe_carton(carton: PackedCarton, sizes: Sizes) -> Text {
  if carton.fruit.is_empty() { return "carton {carton.label}: empty\n" }
  size = if carton.class(sizes) is some(class) { "size {class.count}" } else { "no size" }
  grams = carton.fruit.sum(fruit => Int(fruit.grams))
  contents = carton.fruit.map(fruit => "#{fruit.id}:{fruit.grams}g").join(" ")
  "carton {carton.label}: {size}, {carton.fruit.size} fruit, {grams} g\n  {contents}\n"
}
