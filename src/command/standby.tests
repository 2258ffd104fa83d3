// What the command prints when sites are on standby.
import server/scenarios
import ../main { report_of, summary_of }

with scenarios

test "standby and ready are repeated in the report, and add no other line" {
  expect report_of("sites pit\n0 standby pit\n10 standby pit\n20 ready pit") == """
        0  > standby pit
        0  stall: no working leader yet
        1  pit is elected, with 0 loads in its log
        1  pit leads, in round 1
        1  stall ends after 1 tick
       10  > standby pit
       20  > ready pit

    leader: pit
    committed: 0 loads (known at pit 0)

    """
}

test "a site on standby is passed over, but its load and its tally go through" {
  input = """
    sites pit crusher yard port dam
    0 only port-pit port-crusher port-yard port-dam
    30 heal
    50 standby pit
    100 cut port-pit port-crusher port-yard port-dam
    150 load pit train 101
    150 tally pit
    """

  expect summary_of(input) == """
    leader: crusher
    committed: 1 load (known at pit 1, crusher 1, yard 1, port 0, dam 1)
    tally at pit, asked at tick 150: 1 load (from pit 1, crusher 0, yard 0, port 0, dam 0)

    """
}

test "the only ready site of a majority is elected by those on standby" {
  input = """
    sites pit crusher yard port dam
    0 only port-pit port-crusher port-yard port-dam
    30 heal
    40 load dam train 101
    50 standby crusher
    50 standby pit
    100 only pit-crusher pit-yard crusher-yard
    150 load crusher train 102
    160 load dam train 103
    """

  expect summary_of(input) == """
    leader: yard
    committed: 2 loads (known at pit 2, crusher 2, yard 2, port 1, dam 1)
    waiting at dam: train 103

    """
}

test "a site can be put on standby while it's cut off" {
  input = """
    sites pit yard port
    0 only
    10 standby pit
    20 load pit train 101
    50 join pit-yard
    """

  expect summary_of(input) == """
    leader: yard
    committed: 1 load (known at pit 1, yard 1, port 0)

    """
}

test "a site that's ready again has its old place, and a repeated action changes nothing" {
  input = """
    sites pit crusher yard port dam
    0 only port-pit port-crusher port-yard port-dam
    30 heal
    40 ready pit
    50 standby pit
    60 standby pit
    70 ready pit
    100 cut port-pit port-crusher port-yard port-dam
    150 load dam train 101
    """

  expect summary_of(input, seed: 7) == """
    leader: pit
    committed: 1 load (known at pit 1, crusher 1, yard 1, port 0, dam 1)

    """
}

test "a leader that's put on standby carries on" {
  input = """
    sites pit crusher yard port dam
    0 only port-pit port-crusher port-yard port-dam
    30 heal
    50 standby port
    100 load yard train 101
    """

  expect summary_of(input) == """
    leader: port
    committed: 1 load (known at pit 1, crusher 1, yard 1, port 1, dam 1)

    """
}

test "a site on standby leads if no ready site can, and stays once one could" {
  input = """
    sites pit yard port dam
    0 standby pit
    0 only pit-yard pit-port
    10 load dam train 1
    100 heal
    """

  expect summary_of(input) == """
    leader: pit
    committed: 1 load (known at pit 1, yard 1, port 1, dam 1)

    """
}

test "a site on standby passes on loads and the log, and calls no election once it's ready" {
  input = """
    sites pit crusher yard port dam
    0 only port-pit port-crusher port-yard port-dam
    30 heal
    50 standby pit
    100 cut port-pit port-crusher port-yard port-dam
    150 join pit-port
    160 load port train 101
    250 cut pit-port
    260 ready pit
    """

  expect summary_of(input) == """
    leader: crusher
    committed: 1 load (known at pit 1, crusher 1, yard 1, port 1, dam 1)

    """
}

// Only pit ever has links to a majority, but yard and port each hear one in turns.
fn swapping_links(end: Int) -> Text {
  var input = "sites pit yard port dam camp mill\n0 standby pit\n0 load pit train 1\n"
  for tick in 0..end by 4 {
    others = if tick % 8 == 0 { "yard-camp port-mill" } else { "yard-mill port-camp" }
    input.add("{tick} only pit-yard pit-port pit-dam {others}\n")
  }

  input
}

test "a site on standby doesn't wait without end for ready sites whose links flicker" {
  expect summary_of(swapping_links(200) + "200 only") == """
    leader: none since tick 200, no site can reach a majority
    committed: 1 load (known at pit 1, yard 1, port 1, dam 1, camp 1, mill 1)

    """

  output = report_of(swapping_links(3000))
  led = output.lines().first_where(line => line.contains("pit leads")) else panic("it never led")
  expect led.words().first()?.to_int() is some(tick) and tick <= 100
}

test "a ready site still wins after a long time under a leader that the one on standby can't hear" {
  input = """
    sites pit crusher yard port dam
    0 standby pit
    0 only port-crusher port-yard port-dam
    30 heal
    30 cut pit-port
    400 cut port-crusher port-yard port-dam
    450 load pit train 1
    """

  expect summary_of(input) == """
    leader: crusher
    committed: 1 load (known at pit 1, crusher 1, yard 1, port 0, dam 1)

    """
}

test "a ready site still wins after a long blackout" {
  input = """
    sites pit yard port
    0 only
    0 standby pit
    10 load pit train 1
    10 load port train 2, 8050 t
    500 join pit-yard
    """

  expect summary_of(input) == """
    leader: yard
    committed: 1 load (known at pit 1, yard 1, port 0)
    waiting at port: train 2, 8050 t

    """
}
