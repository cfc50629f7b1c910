// Sends the numbers below 1,000 at minute 0, and lists them as they arrive.
fn arrivals(edit network: Network<Int>) -> List<Int> {
  for number in 0..1000 { network.send(number, 0) }
  expect network.take_arrival(0) is none

  var arrived = List<Int>()
  while network.take_arrival(network.faults.delay) is some(number) { arrived.push(number) }
  expect network.next_arrival() is none
  arrived
}

test "delays reorder packets, and lose none" {
  var network = Network.new<Int>(Faults { delay: 5 }, random.new(1))
  arrived = arrivals(edit network)
  expect not arrived.is_sorted()
  expect arrived.sorted() == List.filled_by(1000, number => number)
}

test "losses and repeats happen about as often as asked, and are counted" {
  var network = Network.new<Int>(Faults { lose: 20, repeat: 50 }, random.new(1))
  arrived = arrivals(edit network)
  traffic = network.traffic
  expect 150 < traffic.lost < 250 and 350 < traffic.repeated < 450
  expect Set.of(arrived).size == traffic.sent - traffic.lost
  expect arrived.size == traffic.sent - traffic.lost + traffic.repeated
}
