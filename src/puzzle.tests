import ./flight { Flight, Status }
import ./globe
import ./samples { after_each_hop }

// How each possible flight stands after that many hops, or when it ended.
fn outcomes(flight: Flight, hops: Int) -> List<(Status, Int)> {
  if hops == 0 or flight.status() != :tumbling { return [(flight.status(), flight.landings.size)] }

  nexts = after_each_hop(flight)
  expect nexts.size == 4
  nexts.flat_map(next => outcomes(next, hops - 1))
}

test "no route beats a comet's own, and sharp ground is a real danger" {
  puzzle = Puzzle(each(1..=10))
  ends = outcomes(Flight(puzzle.course), puzzle.route.size)
  expect ends.filter(end => end.0 == :won).map(end => end.1).min() == puzzle.route.size
  expect ends.any(end => end.0 == :camera_broken)
}

// Whether any way to go on wins on smooth ground in time, after breaking the camera on the real
// one.
fn has_spoiled_route(course: Course, lander: Lander, bounces: [Int], is_broken: Bool) -> Bool {
  if lander.spot.face == course.site and lander.side_down() == :legs { return is_broken }

  bounce = bounces.first() else return false
  Direction.all.any(direction => {
    next = lander.hop(course.terrain.comet, direction, bounce)
    breaks = next.side_down() == :camera and course.terrain.sharp.has(next.spot.face)
    has_spoiled_route(course, next, bounces[1..], is_broken or breaks)
  })
}

test "after comet 1, sharp ground spoils a route that's as short as the comet's own" {
  puzzle = Puzzle(each(2..=20))
  course = puzzle.course
  expect has_spoiled_route(course, course.start, course.bounces[..puzzle.route.size], false)
}

test "on comet 1, sharp ground spoils a first hop" {
  expect outcomes(Flight(Puzzle(1).course), 1).has((:camera_broken, 1))
}

test "any number gives a fair comet" (number: Number) {
  puzzle = Puzzle(number)
  course = puzzle.course
  expect Flight(course).status() == :tumbling
  expect course.bounces.size == puzzle.route.size + 1
  expect course.site != course.start.spot.face and not course.terrain.sharp.has(course.site)
  expect globe.shows_everything(course.terrain.comet)
}

test "the comets after number 10 are as hard as it is" (number: Number) {
  if number > 10 { expect difficulty_of(number) == difficulty_of(10) }
}

expect Puzzle(12) == Puzzle(12)
expect Puzzle(12).course != Puzzle(13).course

// This fails if a change to the generator gives players different comets.
test "the comets stay the same, and take more hops up to number 10" {
  summaries = List.filled_by(12, at => {
    puzzle = Puzzle(at + 1)
    terrain = puzzle.course.terrain
    route = puzzle.route.map(direction => direction.name.first_bytes(1)).join("")
    bounces = puzzle.course.bounces.map(bounce => "{bounce}").join("")
    "{terrain.comet.cubes.size} cubes, {terrain.sharp.size} sharp, {bounces}, {route}"
  })

  expect summaries == [
    "7 cubes, 8 sharp, 211, ew",
    "6 cubes, 4 sharp, 2211, ese",
    "21 cubes, 14 sharp, 3211, wse",
    "21 cubes, 22 sharp, 3211, eee",
    "19 cubes, 18 sharp, 32211, sese",
    "19 cubes, 16 sharp, 32211, wswn",
    "17 cubes, 15 sharp, 332211, enesn",
    "17 cubes, 12 sharp, 332211, eneew",
    "17 cubes, 13 sharp, 332211, newsn",
    "36 cubes, 34 sharp, 3322111, nwnewn",
    "36 cubes, 22 sharp, 3322111, sneees",
    "36 cubes, 20 sharp, 3322111, eneess",
  ]
}
