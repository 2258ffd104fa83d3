// What the command prints of elections, and of the leaders that they leave.
import server/scenarios
import ../main { report_of, summary_of }

with scenarios

const readme: [u8] = embed "../../README.md"

test "a winner with a stale log fetches the best one before it leads, as README.md shows" {
  input = """
    sites pit crusher yard port
    0 only pit-crusher pit-yard
    50 load pit train 101, 8200 t
    55 only port-crusher port-yard
    60 load port train 102, 7900 t
    """

  output = report_of(input)
  expect readme.contains(input) and readme.contains(output)
  expect output == """
        0  > only pit-crusher pit-yard
        0  stall: no working leader yet
        7  pit is elected, with 0 loads in its log
       12  pit leads, in round 1
       12  stall ends after 12 ticks
       50  > load pit train 101, 8200 t
       54  pit commits #1 from pit: train 101, 8200 t
       55  > only port-crusher port-yard
       55  stall: no working leader yet
       59  pit steps down
       60  > load port train 102, 7900 t
       62  port is elected, with 0 loads in its log
       68  port fetches the log from crusher, and now has 1 load
       68  port leads, in round 2
       68  stall ends after 13 ticks
       71  port commits #2 from port: train 102, 7900 t

    leader: port
    committed: 2 loads (known at pit 1, crusher 2, yard 2, port 2)

    """
}

test "of two sites, neither leads alone, and one stall lasts until the next election ends" {
  input = """
    sites pit yard
    0 load yard train 1
    40 cut pit-yard
    45 load yard train 2
    80 heal
    """

  expect report_of(input, seed: 3) == """
        0  > load yard train 1
        0  stall: no working leader yet
        7  pit is elected, with 0 loads in its log
       13  pit leads, in round 1
       13  stall ends after 13 ticks
       18  pit commits #1 from yard: train 1
       40  > cut pit-yard
       40  stall: no site can reach a majority
       43  pit steps down
       45  > load yard train 2
       80  > heal
       80  stall: no working leader yet
       87  pit is elected, with 1 load in its log
       91  pit leads, in round 2
       91  stall ends after 51 ticks
       94  pit commits #2 from yard: train 2

    leader: pit
    committed: 2 loads (known at pit 2, yard 2)

    """
}

test "a log that reaches a winner from a rival with a later ballot is reported as a fetch" {
  input = "sites pit yard port\n0 load yard train 1\n8 only\n50 join pit-port"
  output = report_of(input, seed: 850)
  expect output.lines().filter(line => line.contains("fetches"))
    == ["    7  pit fetches the log from yard, and now has 1 load"]
}

test "a harmless cut doesn't stall the mine, long after a failed election" {
  with_standby = """
    sites pit yard port
    20 standby yard
    30 cut pit-yard
    50 join pit-yard
    51 cut pit-port
    53 cut yard-port
    100 heal
    150 cut pit-yard
    """

  for output in [
    report_of(with_standby),
    report_of("sites pit yard port\n50 cut pit-port", seed: 66),
  ] {
    expect output.count("is elected") == 2
    expect output.lines().filter(line => line.contains("stall") or line.contains("leads")) == [
      "    0  stall: no working leader yet",
      "    8  pit leads, in round 1",
      "    8  stall ends after 8 ticks",
    ]
  }
}

test "a leader commits at once with the vote of a rival that failed" {
  input = """
    sites pit yard port
    0 cut yard-port
    15 heal
    20 standby yard
    30 cut pit-yard
    50 join pit-yard
    51 cut pit-port
    53 cut yard-port
    100 heal
    150 only pit-port
    150 load pit train 1
    160 only
    """

  expect summary_of(input, seed: 5) == """
    leader: none since tick 160, no site can reach a majority
    committed: 1 load (known at pit 1, yard 0, port 1)

    """
}

test "a leader commits at once with the vote of a candidate that failed before it was elected" {
  input = """
    sites pit crusher yard port dam
    0 only dam-port dam-yard
    7 cut dam-yard
    20 only pit-crusher pit-yard
    60 heal
    120 only pit-port pit-dam
    120 load pit train 1
    130 only
    """

  expect summary_of(input, seed: 2) == """
    leader: none since tick 130, no site can reach a majority
    committed: 1 load (known at pit 1, crusher 0, yard 0, port 1, dam 1)

    """
}
