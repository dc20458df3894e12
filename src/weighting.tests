import ./site { Span }

// Runs that are 1,000 long, so that their middles are at 500, 1,500 and so on.
fn runs_of(values: [Rqd]) -> List<Run> {
  List.filled_by(values.size, i => Run {
    span: Span { top: i * 1000, bottom: (i + 1) * 1000 },
    rqd: values[i],
  })
}

test "down a hole, the value goes straight from one run's middle to the next" {
  (depth, rqd) = each((-900, 20), (500, 20), (750, 35), (1500, 80), (2000, 45), (9000, 10))
  expect weighted_mean(down_hole(0, runs_of([20, 80, 10]), depth)) == rqd
}

test "across, each hole counts by its nearness and not by how many runs it gives" {
  left = down_hole(0, runs_of([10, 30]), 1000)
  right = down_hole(1, runs_of([100]), 1000)
  (along, rqd) = each((0, 20), (25, 40), (50, 60), (100, 100))
  expect weighted_mean(across(left, right, along, 100 - along)) == rqd
}

test "a hole with no sources leaves it to the other, however far that is" {
  only = down_hole(0, runs_of([70]), 0)
  expect weighted_mean(across(only, [], 100, 0)) == 70
  expect weighted_mean(across([], only, 0, 100)) == 70
}

test "89.99 isn't rounded up to excellent" {
  expect weighted_mean(down_hole(0, runs_of([90, 89]), 510)) == 89
}
