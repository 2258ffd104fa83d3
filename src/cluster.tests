// Ticks the sites that are listed, and delivers their packets to each other at once.
fn Cluster.run(edit self, ticks: Int, group: [SiteId]) {
  for _ in 0..ticks {
    var packets = group.flat_map(me => @tick(me))
    while packets.pop() is some(packet) {
      if group.has(packet.to) and @deliver(packet) is some(reply) { packets.push(reply) }
    }
  }
}

// The proof would hold of a Cluster that could never commit anything, so this shows that it can.
test "a cluster can commit a load, and hand it to the next leader" {
  var cluster = Cluster(3)
  cluster.enter(0, :load("a"))
  cluster.run(20, [0, 2])
  expect cluster.sites[0].replica.committed == 1

  cluster.run(30, [1, 2])
  expect cluster.sites[1].is_leading()
  expect cluster.sites[1].replica.log == [Entry { origin: 0, number: 0, content: :load("a") }]
}
