import ./puzzle { Puzzle }
import ./samples { slab, top }

fn flown(course: Course, route: [Direction]) -> Flight {
  var flight = Flight(course)
  for direction in route { _ = flight.hop(direction) }
  flight
}

test "the six sides are named where they point" {
  expect six_sides(Flight(slab(top(1, 4), [], [1]))).map(line => line.words().list().join(" ")) == [
    "THE LANDER from above, north up",
    "CAMERA",
    "+---------+",
    "anchor | antenna | drill",
    "+---------+",
    "battery",
    "On the ground: LEGS",
  ]
}

test "the forecast warns of a crash, and announces a win" {
  expect next_hop(Flight(slab(top(1, 4), [top(1, 1)], [1, 1]))) == [
    "NEXT HOP: 1 square",
    "  N  CAMERA down on sharp ground - crash!",
    "  E  drill down on smooth ground",
    "  S  LEGS down on smooth ground",
    "  W  anchor down on smooth ground",
    "",
    "Bounces after that: 1",
  ]
  expect next_hop(flown(slab(top(1, 4), [], [3, 1]), [:north]))[1]
    == "  N  LEGS down on the sunny site - home!"
}

test "the journey numbers each landing, and dots the squares between" {
  marks = path_marks(flown(slab(top(1, 4), [], [3, 1, 1]), [:north, :east]))
  expect [top(1, 0), top(1, 1), top(1, 2), top(1, 3), top(2, 3)].map(face => marks[face])
    == ["0", ".", ".", "1", "@"]
}

type Level = Int where 1 <= it <= 12

test "the screen fits 80 columns and tells the truth" (level: Level, route: List<Direction>) {
  flight = flown(Puzzle(level).course, route)
  expect draw(flight).all(line => line.size < 80)

  map = journey_map(flight).join("\n")
  expect map.count("@") == 1 and map.contains("*")
  expect map.count("^") == flight.course.terrain.sharp.size

  for at, direction in Direction.all {
    var after = copy flight
    if not after.hop(direction) { continue }

    side = side_name(after.lander().side_down())
    expect next_hop(flight)[1 + at].starts_with("  {letter(direction)}  {side} down")
  }
}
