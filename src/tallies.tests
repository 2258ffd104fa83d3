const sample_log: List<Entry> = [
  Entry { origin: 1, number: 0, content: :tally(5) },
  Entry { origin: 0, number: 0, content: :load("ore") },
  Entry { origin: 0, number: 1, content: :tally(6) },
  Entry { origin: 1, number: 1, content: :load("ore") },
  Entry { origin: 1, number: 2, content: :tally(7) },
  Entry { origin: 1, number: 3, content: :load("slag") },
]

test "a site answers just its own tallies, with the loads before each, however the log comes" {
  var reader = Reader(1, 2)
  first_part = each(0..=sample_log.size)
  reader.read_new_entries(sample_log[..first_part])
  expect reader.answers.size == Int(first_part > 0) + Int(first_part > 4)

  for _ in 0..2 { reader.read_new_entries(sample_log) }
  expect reader.answers.map(answer => answer.tally.asked_at) == [5, 7]
  expect reader.answers[0].loads_from == [0, 0] and reader.answers[1].loads_from == [1, 1]
}
