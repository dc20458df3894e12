import ./site_file

// The fault crosses A at a depth of 25 m, and B at 40 m.
const logs = """
  fault F 0 75 100 60
  borehole A 0 100
  formation 0 10 Sandstone
  formation 10 40 Shale
  run 0 9 1
  run 9 11 2
  run 11 24 3
  run 24 26 4
  run 26 40 5
  run 40 45 6
  borehole B 100 100
  formation 0 50 Shale
  run 30 40 7
  run 40 50 8
  """

const sandstone = Formation(0)
const shale = Formation(1)

fn values(hole: Size, formation: Formation, elevation: Int) -> List<Int> {
  cores = Cores(site_file.parse(logs))
  cores.valid_runs(hole, formation, Point { chainage: 0, elevation }).map(run => run.rqd)
}

test "only runs of the point's formation, on its side of the fault, are valid" {
  expect values(0, sandstone, 80_000) == [1]
  expect values(0, shale, 80_000) == [3]
  expect values(0, shale, 70_000) == [5]
  expect values(0, sandstone, 70_000) == []
  expect values(0, shale, 75_000) == []
}

test "a run that ends exactly at a fault is valid on its own side" {
  expect values(1, shale, 80_000) == [7]
  expect values(1, shale, 70_000) == [8]
}

test "each run that is left out gets a warning" {
  expect Cores(site_file.parse(logs)).warnings() == [
    "A, 9 to 11 m (RQD 2) isn't interpolated: it isn't within one logged formation",
    "A, 24 to 26 m (RQD 4) isn't interpolated: it crosses a fault or lies along one",
    "A, 40 to 45 m (RQD 6) isn't interpolated: it isn't within one logged formation",
  ]
}
