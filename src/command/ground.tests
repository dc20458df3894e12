// What the schedule shows of gaps, lenses and fault blocks.
import server/scenarios
import ./helpers { expect_schedule }

// Very poor rock down to 24 m, in a granite whose runs are clear of 5 to 5.1 m and 50 to 50.1 m.
const runs_around_gaps = """
  run 2 5 20
  run 5.1 20 20
  run 20 24 20
  run 24 28 95
  run 28 50 95
  run 50.1 60 95
  """

test "a gap in one log isn't joined to a gap in the other" with scenarios {
  text = """
    borehole A 0 100
    formation 0 2 Till
    formation 2 5 Granite
    formation 5.1 60 Granite
    {runs_around_gaps}
    borehole B 100 100
    formation 0 2 Till
    formation 2 50 Granite
    formation 50.1 60 Granite
    {runs_around_gaps}
    tunnel 4 0 82 100 82
    """
  expect_schedule(text, "0 | 100 | 100 | Very poor | 20 | Granite | -")
}

test "a gap in one log isn't joined to a thin bed in the other" with scenarios {
  text = """
    borehole A 0 100
    formation 0 2 Till
    formation 2 5 Granite
    formation 5.1 60 Granite
    run 2 5 20
    run 5.1 20 20
    run 20 24 20
    run 24 28 95
    run 28 60 95
    borehole B 100 100
    formation 0 12 Till
    formation 12 60 Granite
    formation 60 60.02 Dolerite
    formation 60.02 70 Granite
    run 12 30 20
    run 30 34 20
    run 34 38 95
    run 38 60 95
    run 60.02 70 95
    tunnel 4 0 68 100 68
    """
  rows = """
    0 | 23 | 23 | Excellent | 90 | Granite | -
    23 | 31 | 8 | Good | 75 | Granite | -
    31 | 44 | 13 | Fair | 50 | Granite | -
    44 | 57 | 13 | Poor | 26 | Granite | -
    57 | 100 | 43 | Very poor | 20 | Granite | -
    """
  expect_schedule(text, rows)
}

test "a gap's hatching follows the bedding toward the next hole" with scenarios {
  text = """
    borehole A 0 100
    formation 0 2 Till
    formation 2 20 Granite
    formation 21 50 Granite
    run 2 20 80
    run 21 50 80
    borehole B 100 100
    formation 0 12 Till
    formation 12 50 Granite
    run 12 50 80
    tunnel 1 0 75.98 100 75.98
    """
  rows = """
    0 | 20 | 20 | Good | 80 | Granite | -
    20 | 40 | 20 | Unknown | 80 | Granite | -
    40 | 100 | 60 | Good | 80 | Granite | -
    """
  expect_schedule(text, rows)
}

test "two beds with different names aren't drawn as one seam" with scenarios {
  runs = """
    run 0 5 20
    run 5 6 20
    run 6 20 20
    run 20 24 20
    run 24 28 95
    run 28 50 95
    run 50 51 95
    run 51 60 95
    """
  text = """
    borehole A 0 100
    formation 0 5 Sandstone
    formation 5 6 Upper shale
    formation 6 60 Sandstone
    {runs}
    borehole B 100 100
    formation 0 50 Sandstone
    formation 50 51 Lower shale
    formation 51 60 Sandstone
    {runs}
    tunnel 4 0 82 100 82
    """
  expect_schedule(text, "0 | 100 | 100 | Very poor | 20 | Sandstone | -")
}

test "of two lenses that run into each other, the higher passes over" with scenarios {
  text = """
    borehole A 0 100
    formation 0 10 Sandstone
    formation 10 20 Coal
    formation 20 40 Sandstone
    run 0 10 60
    run 10 20 10
    run 20 40 60
    borehole B 100 100
    formation 0 8 Sandstone
    formation 8 18 Dolerite
    formation 18 40 Sandstone
    run 0 8 60
    run 8 18 95
    run 18 40 60
    tunnel 1 0 85.9 100 85.9
    """
  rows = """
    0 | 39 | 39 | Very poor | 10 | Coal | -
    39 | 51 | 12 | Very poor | 10 | Coal; Dolerite | -
    51 | 100 | 49 | Excellent | 95 | Dolerite | -
    """
  expect_schedule(text, rows)
}

test "different beds between the same two formations each reach halfway" with scenarios {
  text = """
    borehole A 0 100
    formation 0 5 Till
    formation 5 15 Shale
    formation 15 30 Granite
    run 5 15 49
    run 15 30 95
    borehole B 100 100
    formation 0 5 Till
    formation 5 15 Tuff
    formation 15 30 Granite
    run 5 15 75
    run 15 30 95
    tunnel 4 0 88 100 88
    """
  rows = """
    0 | 50 | 50 | Poor | 49 | Shale | -
    50 | 100 | 50 | Good | 75 | Tuff | -
    """
  expect_schedule(text, rows)
}

test "the ground between two faults is unknown if no hole enters it" with scenarios {
  text = """
    fault F1 30 100 30 0
    fault F2 60 100 60 0
    borehole A 0 100
    formation 0 40 Granite
    run 0 40 90
    borehole B 100 100
    formation 0 40 Granite
    run 0 40 25
    tunnel 4 0 70 100 70
    """
  rows = """
    0 | 29 | 29 | Excellent | 90 | Granite | -
    29 | 30 | 1 | Excellent | 90 | Granite | F1
    30 | 31 | 1 | Unknown | - | - | F1
    31 | 59 | 28 | Unknown | - | - | -
    59 | 60 | 1 | Unknown | - | - | F2
    60 | 61 | 1 | Poor | 25 | Granite | F2
    61 | 100 | 39 | Poor | 25 | Granite | -
    """
  expect_schedule(text, rows)
}
