// Describes a shift. The cartons are the machine's real ones, and not a controller's idea of them.
import ./packing { Fruit }
import ./simulation/machine { PackedCarton }
import ./simulation/shift { Event, Shift }
import ./sizes { Sizes }
import ./totals { Totals }

pub fn describe(shift: Shift) -> Text {
  sizes = shift.setup.sizes
  events = shift.events.map(((time, event)) => "{seconds(time)}: {describe_event(event)}\n")
  cartons = shift.machine.shipped.map(carton => describe_carton(carton, sizes))
    + shift.machine.unshipped().map(carton => "still in its lane: {describe_carton(carton, sizes)}")
  contents = cartons.join("") + describe_bin(shift.machine.rejected)
  [events.join(""), contents, summary(shift)].filter(part => not part.is_empty()).join("\n")
}

pub fn describe_totals(shift: Shift) -> Text {
  totals = Totals(shift.machine, shift.setup.sizes)
  sizes = totals.sizes.map(size => {
    "size {size.class.count}: {amount(size.fruit)}, {size.full} full, {size.short} short\n"
  })

  sizes.join("") + "rejected: {amount(totals.rejected)}\nleft over: {amount(totals.left_over)}\n"
}

fn summary(shift: Shift) -> Text {
  shipped = shift.machine.shipped
  packed = shipped.sum(carton => carton.fruit.size)
  short = shipped.count(carton => not carton.is_full(shift.setup.sizes))
  rejected = shift.machine.rejected.size
  "Shipped {packed} of {shift.machine.crop.size} fruit in {seconds(shift.now)}. "
    + "Cartons: {shipped.size - short} full, {short} short. Extra laps: {shift.machine.laps}."
    + if rejected == 0 { "\n" } else { " Rejected: {rejected}.\n" }
}

fn seconds(time: Duration) -> Text { "{time.float_seconds().to_fixed(2)}s" }

// People count nodes from 1.
fn describe_event(event: Event) -> Text {
  match event {
    :crashed(node) => "node {node + 1} crashes"
    :restarted(node) => "node {node + 1} restarts"
    :cut_off(node, outage) => "node {node + 1} is cut off for {seconds(outage)}"
    :took_over(found) => "node {found.node + 1} leads, with {found.riders} fruit bound for cartons"
      + " ({found.past_gate} past the gate)"
  }
}

fn describe_carton(carton: PackedCarton, sizes: Sizes) -> Text {
  if carton.fruit.is_empty() { return "carton {carton.label}: empty\n" }
  size = if carton.class(sizes) is some(class) { "size {class.count}" } else { "no size" }
  "carton {carton.label}: {size}, {amount(carton.fruit)}\n  {listing(carton.fruit)}\n"
}

fn describe_bin(rejected: [Fruit]) -> Text {
  if rejected.is_empty() { "" } else { "rejected: {amount(rejected)}\n  {listing(rejected)}\n" }
}

fn amount(fruit: [Fruit]) -> Text { "{fruit.size} fruit, {fruit.sum(each => Int(each.grams))} g" }

fn listing(fruit: [Fruit]) -> Text { fruit.map(each => "#{each.id}:{each.grams}g").join(" ") }
