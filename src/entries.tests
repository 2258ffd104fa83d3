test "an inbox takes each origin's loads once and in order" {
  var pit = Inbox(2), port = Inbox(2)
  _ = pit.enter(0, :load("ore"))
  _ = pit.enter(0, :load("ore"))
  [first, second] = pit.beyond(port.counts()) else panic("the port lacks two loads")

  port.add(second)
  expect port.counts() == [0, 0]

  for load in [first, first, second, first] { port.add(load) }
  expect port.beyond([0, 0]) == [first, second]
  expect pit.beyond(port.counts()).is_empty()
}

test "only the loads that a log lacks are offered to it, even if it has some that are new here" {
  var inbox = Inbox(2)
  _ = inbox.enter(0, :load("a"))
  _ = inbox.enter(0, :load("b"))
  log = [
    Entry { origin: 0, number: 0, content: :load("a") },
    Entry { origin: 1, number: 0, content: :load("c") },
  ]
  expect loads_in(inbox.beyond(count_by_origin(log, 2))).map(load => load.label) == ["b"]
}
