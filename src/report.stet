// Describes a shift. The cartons are the machine's real ones, and not a controller's idea of them.
import ./simulation/machine { PackedCarton }
import ./simulation/shift { Shift }
import ./sizes { class_of }

pub fn describe(shift: Shift) -> Text {
  machine = shift.machine
  var text = ""
  for carton in machine.shipped { text.add(describe_carton(carton)) }
  for carton in machine.unshipped() { text.add("still in its lane: {describe_carton(carton)}") }

  packed = machine.shipped.sum(carton => carton.fruit.size)
  short = machine.shipped.count(is_short)
  text.add("Shipped {packed} of {shift.plan.fruit} fruit in {seconds(shift.now)}. ")
  text.add("Cartons: {machine.shipped.size - short} full, {short} short. ")
  text.add("Extra laps: {machine.laps}.\n")
  text
}

fn seconds(time: Duration) -> Text { "{time.float_seconds().to_fixed(2)}s" }

fn is_short(carton: PackedCarton) -> Bool {
  carton.fruit.first() is some(first) and carton.fruit.size < class_of(first.grams).count
}

fn describe_carton(carton: PackedCarton) -> Text {
  first = carton.fruit.first() else return "carton {carton.label}: empty\n"
  count = class_of(first.grams).count
  grams = carton.fruit.sum(fruit => Int(fruit.grams))
  contents = carton.fruit.map(fruit => "#{fruit.id}:{fruit.grams}g").join(" ")
  "carton {carton.label}: size {count}, {carton.fruit.size} fruit, {grams} g\n  {contents}\n"
}
