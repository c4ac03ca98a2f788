// Sends 1,000 numbered packets a millisecond apart, and returns the numbers as they arrive.
fn arrivals(loss: Percent) -> List<Size> {
  var network = Network(loss, random.new(1)), numbers = List<Size>()
  for n in 0..1000 { network.send(:reading(0, :belt_at(n)), Duration.from_ms(n)) }
  expect network.receive(4ms) is none
  while network.receive(3s) is some(:reading(_, :belt_at(n))) { numbers.push(n) }
  numbers
}

test "with no loss every packet arrives, though some are repeated or out of order" {
  numbers = arrivals(0)
  expect Set.of(numbers).size == 1000
  expect numbers.size > 1000 and not numbers.is_sorted()
}

test "packets are lost at about the rate that was asked for" {
  expect 650 < Set.of(arrivals(30)).size < 750
  expect arrivals(100).is_empty()
}
