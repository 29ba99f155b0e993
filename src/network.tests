fn ready(number: Int) -> Envelope {
  Envelope { from: "a", to: "b", message: :ready("x", number) }
}

// Each arrival's tick, and its message's number.
fn Network.arrivals(edit self) -> List<(Int, Int)> {
  var arrivals = List<(Int, Int)>()
  while @take_arrival(1000) is some(flight) {
    :ready(_, number) = flight.envelope.message else panic("only `ready` was sent")
    arrivals.push((flight.arrival, number))
  }

  arrivals
}

test "without faults, messages take a tick and keep their order" {
  var network = Network(0)
  for number in 1..=3 { expect network.send(5, ready(number)) }
  expect network.take_arrival(5) is none
  expect network.arrivals() == [(6, 1), (6, 2), (6, 3)]
}

test "each aimed fault strikes one message of its kind" {
  var network = Network(0)
  network.aim(:commit, :lose)
  for fault in [Fault.lose, :delay(7), :repeat(3)] { network.aim(:ready, fault) }
  expect [1, 2, 3, 4].map(number => network.send(0, ready(number))) == [false, true, true, true]
  expect network.arrivals() == [(1, 3), (1, 4), (4, 3), (8, 2)]
}

fn stormy_arrivals(seed: Int) -> List<(Int, Int)> {
  var network = Network(seed)
  network.weather = Weather { loss: 30, repeats: 30, max_delay: 9 }
  for number in 0..200 { _ = network.send(0, ready(number)) }
  expect network.lost > 20 and network.repeated > 10
  expect network.in_flight().size == 200 - network.lost + network.repeated
  network.arrivals()
}

test "a seed fixes the random faults" {
  expect stormy_arrivals(1) == stormy_arrivals(1)
  expect stormy_arrivals(1) != stormy_arrivals(2)
}

test "a cut works in both directions" {
  var network = Network(0)
  network.cut("a", "b")
  expect network.is_cut("b", "a") and not network.is_cut("a", "c")
  network.heal("b", "a")
  expect not network.is_cut("a", "b")
}
