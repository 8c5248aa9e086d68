import ./samples { flown, slab, top }

test "a win needs the site and the legs together" {
  expect flown(slab(top(1, 4), [], [3, 1]), [:north, :north]).status() == :won
  expect flown(slab(top(1, 3), [], [3, 1]), [:north]).status() == :tumbling
  expect flown(slab(top(1, 3), [], [3, 1]), [:north, :north]).status() == :out_of_bounces
}

test "sharp ground only harms a camera that lands on it" {
  sharp = [top(1, 1), top(1, 2), top(1, 3)]
  expect flown(slab(top(1, 4), sharp, [1, 1]), [:north]).status() == :camera_broken
  expect flown(slab(top(1, 4), [], [1, 1]), [:north]).status() == :tumbling
  expect flown(slab(top(1, 4), sharp, [2, 2]), [:north, :north]).status() == :won
}

test "there's no hop after the end, until the last hop is taken back" {
  var flight = each(
    flown(slab(top(1, 4), [], [2, 2, 1]), [:north, :north]),
    flown(slab(top(0, 0), [], [2]), [:north]),
    flown(slab(top(0, 0), [top(1, 1)], [1, 1]), [:north]),
  )
  ended = flight
  expect not flight.hop(:east)
  expect flight == ended
  expect flight.undo() and flight.hop(:east)
}

test "there's nothing to undo at the start" {
  var flight = Flight(slab(top(1, 4), [], [1]))
  expect not flight.undo()
}

test "the check refuses a route that's short, long, wrong or breaks the camera" {
  course = slab(top(1, 4), [], [1, 1, 1, 1, 1])
  route: List<Direction> = [:north, :north, :north, :north]
  expect course.is_won_by(route)
  expect not course.is_won_by(route[..3])
  expect not course.is_won_by(route + [:north])
  expect not course.is_won_by([:north, :north, :north, :east])
  expect not slab(top(1, 4), [], [1, 1, 1]).is_won_by(route)
  expect not slab(top(1, 4), [top(1, 1)], [1, 1, 1, 1]).is_won_by(route)
}

test "the check refuses a route whose last hop crashes, or uses up the bounces away from home" {
  expect not slab(top(1, 4), [top(1, 1)], [1, 1]).is_won_by([:north])
  expect not slab(top(1, 4), [], [2]).is_won_by([:north])
  expect not slab(top(1, 2), [], [2]).is_won_by([:north])
}

test "bounces may stay the same, but never grow longer" {
  expect Bounces.of([3, 2, 2, 1]) is not none
  expect Bounces.of(each([1, 2], [3, 1, 2], [2, 2, 3, 1])) is none
}
