// What the command prints for a tally.
import server/scenarios
import ../main { output_of, report_of, summary_of }

with scenarios

test "sites that are far from the leader get their tallies, and learn of every commit" {
  input = """
    sites pit crusher yard port dam camp
    0 only pit-crusher pit-yard pit-port port-dam dam-camp
    0 tally dam
    100 load yard train 101
    200 load camp train 102
    200 tally camp
    300 tally crusher
    """

  expect summary_of(input) == """
    leader: pit
    committed: 2 loads (known at pit 2, crusher 2, yard 2, port 2, dam 2, camp 2)
    tally at dam, asked at tick 0: 0 loads (from pit 0, crusher 0, yard 0, port 0, dam 0, camp 0)
    tally at camp, asked at tick 200: 2 loads (from pit 0, crusher 0, yard 1, port 0, dam 0, camp 1)
    tally at crusher, asked at tick 300: 2 loads (from pit 0, crusher 0, yard 1, port 0, dam 0, camp 1)

    """
}

test "a leader that's cut off never answers, and its successor does" {
  input = """
    sites pit crusher yard port
    0 only pit-crusher pit-yard
    50 load yard train 101
    50 load crusher train 102
    100 only port-crusher port-yard
    100 tally pit
    100 tally port
    200 load port train 103
    210 load pit train 104
    """

  expect summary_of(input, seed: 7) == """
    leader: port
    committed: 3 loads (known at pit 2, crusher 3, yard 3, port 3)
    waiting at pit: train 104
    tally at pit, asked at tick 100: no answer
    tally at port, asked at tick 100: 2 loads (from pit 0, crusher 1, yard 1, port 0)

    """
}

test "a tally at a site that's cut off waits, and then counts what was committed without it" {
  input = """
    sites pit crusher yard port
    0 only pit-crusher pit-yard
    50 load pit train 101
    100 only port-crusher port-yard
    160 load port train 102
    220 tally pit
    300 join pit-crusher
    """

  expect summary_of(input) == """
    leader: port
    committed: 2 loads (known at pit 2, crusher 2, yard 2, port 2)
    tally at pit, asked at tick 220: 2 loads (from pit 1, crusher 0, yard 0, port 1)

    """
}

test "a tally counts its site's earlier loads and none of its later ones, even in the same tick" {
  input = """
    sites pit crusher yard port
    0 only
    10 load yard train 101
    10 tally yard
    10 load yard train 101
    20 tally yard
    20 tally yard
    30 load yard train 102
    100 only pit-crusher pit-yard
    """

  expect summary_of(input) == """
    leader: pit
    committed: 3 loads (known at pit 3, crusher 3, yard 3, port 0)
    tally at yard, asked at tick 10: 1 load (from pit 0, crusher 0, yard 1, port 0)
    tally at yard, asked at tick 20: 2 loads (from pit 0, crusher 0, yard 2, port 0)
    tally at yard, asked at tick 20: 2 loads (from pit 0, crusher 0, yard 2, port 0)

    """
}

test "in a stall the log travels, but a tally gets no answer" {
  input = """
    sites pit crusher yard port
    0 only pit-crusher pit-yard
    50 load pit train 101
    100 only pit-crusher yard-port
    150 tally port
    160 load crusher train 102
    """

  expect output_of("--summary split.plan", files: [("split.plan", input.bytes)]) == """
    leader: none since tick 100, no site can reach a majority
    committed: 1 load (known at pit 1, crusher 1, yard 1, port 1)
    waiting at crusher: train 102
    tally at port, asked at tick 150: no answer

    """
}

test "a lone site answers in the same tick, below its commits" {
  input = """
    sites pit
    10 tally pit
    20 load pit train 101
    20 tally pit
    30 load pit train 102
    """

  expect report_of(input) == """
        0  stall: no working leader yet
        1  pit is elected, with 0 loads in its log
        1  pit leads, in round 1
        1  stall ends after 1 tick
       10  > tally pit
       10  pit gets the tally asked at tick 10: 0 loads (from pit 0)
       20  > load pit train 101
       20  > tally pit
       20  pit commits #1 from pit: train 101
       20  pit gets the tally asked at tick 20: 1 load (from pit 1)
       30  > load pit train 102
       30  pit commits #2 from pit: train 102

    leader: pit
    committed: 2 loads (known at pit 2)
    tally at pit, asked at tick 10: 0 loads (from pit 0)
    tally at pit, asked at tick 20: 1 load (from pit 1)

    """
}
