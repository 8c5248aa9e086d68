import ./flight { Flight, Status }
import ./globe

// How each possible flight stands after that many hops, or when it ended.
fn outcomes(flight: Flight, hops: Int) -> List<(Status, Int)> {
  if hops == 0 or flight.status() != :tumbling { return [(flight.status(), flight.landings.size)] }

  Direction.all.flat_map(direction => {
    var next = copy flight
    expect next.hop(direction)
    outcomes(next, hops - 1)
  })
}

test "no route beats a comet's own, and sharp ground is a real danger" {
  puzzle = Puzzle(each(1..=10))
  ends = outcomes(Flight(puzzle.course), puzzle.route.size)
  expect ends.filter(end => end.0 == :won).map(end => end.1).min() == puzzle.route.size
  expect ends.any(end => end.0 == :camera_broken)
}

test "any number gives a fair comet" (number: Number) {
  puzzle = Puzzle(number)
  course = puzzle.course
  expect Flight(course).status() == :tumbling
  expect course.bounces.size == puzzle.route.size + 1
  expect course.site != course.start.spot.face and not course.terrain.sharp.has(course.site)
  expect globe.shows_everything(course.terrain.comet)
}

expect Puzzle(12) == Puzzle(12)
expect Puzzle(12).course != Puzzle(13).course
