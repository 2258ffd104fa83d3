fn packet(from: SiteId, to: SiteId) -> Packet { Packet { from, to, message: :entries([]) } }

fn arrivals(edit network: Network) -> List<Size> {
  List.filled_by(max_delay + 1, _ => network.advance().size)
}

test "each packet arrives once, and every delay up to the limit occurs" (seed: Int) {
  var network = Network(2, seed)
  for _ in 0..200 { network.send(packet(0, 1)) }
  counts = arrivals(edit network)
  expect counts.sum() == 200 and counts[max_delay] == 0
  expect counts[..max_delay].all(count => count > 0)
}

test "a cut loses packets both ways, whether they're in the air or sent during it" {
  var network = Network(3, 1)
  network.send(packet(1, 0))
  network.change(:cut([(0, 1)]))
  expect arrivals(edit network).sum() == 0

  network.send(packet(0, 1))
  network.change(:heal)
  expect arrivals(edit network).sum() == 0
}

test "only direct links count toward a majority" {
  var network = Network(4, 1)
  network.change(:only([(0, 1), (1, 2)]))
  expect List.filled_by(4, at => network.reaches_majority(at)) == [false, true, false, false]

  network.change(:join([(3, 0)]))
  expect List.filled_by(4, at => network.reaches_majority(at)) == [true, true, false, false]
}
