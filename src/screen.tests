import ./canvas { green_places, lines_of }
import ./comet { Comet }
import ./flight { Course }
import ./puzzle { Number, Puzzle }
import ./samples { Level, after_each_hop, after_hop, flown, slab, top }

test "the six sides are named where they point" {
  expect six_sides(Flight(slab(top(1, 4), [], [1]))).map(line => line.words().list().join(" ")) == [
    "THE LANDER from above, north up",
    "CAMERA",
    "+---------+",
    "anchor | antenna | drill",
    "+---------+",
    "battery",
    "On the ground: LEGS",
  ]
}

test "the forecast warns of a crash, and announces a win" {
  expect next_hop(Flight(slab(top(1, 4), [top(1, 1)], [1, 1]))) == [
    "NEXT HOP: 1 square",
    "  N  CAMERA down on sharp ground - crash!",
    "  E  drill down on smooth ground",
    "  S  LEGS down on smooth ground",
    "  W  anchor down on smooth ground",
    "",
    "Bounces after that: 1",
  ]
  expect next_hop(flown(slab(top(1, 4), [], [3, 1]), [:north]))[1]
    == "  N  LEGS down on the sunny site - home!"
}

// The tests below read the panels as a player would, and compare them with hops that are really
// made.

fn mark_of(course: Course, face: Face, smooth: Str) -> Text {
  if course.terrain.sharp.has(face) { "^" } else if face == course.site { "*" } else { "{smooth}" }
}

fn text_at(lines: [Text], column: Int, row: Int, width: Int) -> Text {
  "{lines[row].pad_end(80)[column..column + width]}"
}

// The column and row of each B, in reading order.
fn places_of_b(lines: [Text]) -> List<(Int, Int)> {
  var places = List<(Int, Int)>()
  for row, line in lines {
    for column, byte in line.bytes {
      if byte == 'B' { places.push((column, row)) }
    }
  }

  places
}

table compass(direction: Direction) -> (Str, Int, Int) {
  :north => ("N", 0, -1)
  :east  => ("E", 1, 0)
  :south => ("S", 0, 1)
  :west  => ("W", -1, 0)
}

fn check_nearby_surface(flight: Flight, marked: Face?) {
  course = flight.course
  picture = nearby_surface(flight, marked)
  lines = lines_of(picture)
  here = flight.lander().spot
  expect text_at(lines, 12, 6, 3) == " @{mark_of(course, here.face, " ")}"
  expect lines.join("").count("[") == if flight.status() == :tumbling { 4 } else { 0 }

  for direction in Direction.all {
    (_, east, south) = compass(direction)
    landing = after_hop(flight, direction)?.lander().spot
    var spot = here
    for squares in 1..=3 {
      edge = text_at(lines, 13 + east * (4 * squares - 2), 6 + south * (2 * squares - 1), 1)
      expect edge == match course.terrain.comet.fold(spot, direction) {
        :flat => " "
        :ledge => if east == 0 { "-" } else { "|" }
        :wall => "#"
      }

      spot = course.terrain.comet.step(spot, direction)
      mark = if spot.face == marked { "B" } else { mark_of(course, spot.face, ".") }
      beside = if spot.face == marked { mark_of(course, spot.face, " ") } else { " " }
      expect text_at(lines, 12 + 4 * east * squares, 6 + 2 * south * squares, 3)
        == if landing == spot { "[{mark}]" } else { " {mark}{beside}" }
    }
  }

  // The beacon is marked off the four arms too, and on no other face.
  expected = nearby.draw(course.terrain.comet, here, (face, _, _) => {
    unmarked(if face == marked { " B " } else { " . " })
  })

  expect places_of_b(lines) == places_of_b(lines_of(expected))
  expect green_places(picture) == places_of_b(lines)
}

fn check_forecast(flight: Flight, lit: Beacon?) {
  lines = next_hop(flight, lit)
  for at, direction in Direction.all {
    after = after_hop(flight, direction) else {
      expect lines.is_empty()
      return
    }

    bounces = flight.course.bounces[flight.landings.size..]
    expect lines[0].starts_with("NEXT HOP: {bounces[0]} square")
    expect lines[6].words().filter_map(word => word.to_int()) == bounces[1..]
    expect (lines[6] == "This is your last bounce.") == (bounces.size == 1)

    ground = match mark_of(flight.course, after.lander().spot.face, ".") {
      "^" => "sharp ground"
      "*" => "the sunny site"
      else => "smooth ground"
    }

    ending = match after.status() {
      :won => " - home!"
      :camera_broken => " - crash!"
      :tumbling | :out_of_bounces => if lit?.verdict(after) == :reached { " - beacon!" } else { "" }
    }

    side = side_name(after.lander().side_down())
    expect side.lower_ascii() == after.lander().side_down().name
    expect lines[1 + at] == "  {compass(direction).0}  {side} down on {ground}{ending}"
  }
}

fn check_six_sides(flight: Flight) {
  lander = flight.lander()
  up = lander.spot.face.up
  north = lander.spot.north
  east = north.cross(up)
  in_reading_order = [north, east.opposite(), up, east, north.opposite(), up.opposite()]

  words = six_sides(flight).join(" ").replace("|", " ").lower_ascii()
  expect words.words().filter_map(word => Side.from_name(word))
    == in_reading_order.map(axis => lander.orientation.side_facing(axis))
}

// What NOTES.md says that a face shows, with what matters most first.
fn expected_marks(flight: Flight, face: Face, flown_over: Set<Face>, marked: Face?) -> Text {
  stops = [flight.course.start.spot.face] + flight.landings.map(hop => hop.lander.spot.face)
  number = match stops.find_last_where(stop => stop == face) {
    some(at) => if at == flight.landings.size { "@" } else { "{at}" }
    none => ""
  }

  var marks = number
  for direction in Direction.all {
    if flight.forecast(direction)?.spot.face == face { marks.add(compass(direction).0) }
  }

  if marks == "" and flown_over.has(face) { marks = "." }
  if face == marked { marks = "B{marks}" }

  ground = mark_of(flight.course, face, "")
  if marks == "" and ground == "*" { return "**" }
  "{marks.first_bytes(2 - ground.size)}{ground}"
}

fn check_map(flight: Flight, marked: Face?) {
  comet = flight.course.terrain.comet
  var flown_over = Set<Face>(), from = flight.course.start
  for at, landing in flight.landings {
    for squares in 1..flight.course.bounces[at] {
      flown_over.add(from.hop(comet, landing.direction, squares).spot.face)
    }

    from = landing.lander
  }

  faces = comet.exposed_faces()
  expected =
    Map.of(faces, face => (face, expected_marks(flight, face, flown_over, marked).pad_start(2)))
  map = journey_map(flight, MapMarks(flight, marked))
  expect lines_of(map) == lines_of(globe.draw(comet, face => unmarked(expected[face])))
  expect green_places(map) == places_of_b(lines_of(map))

  // The same code drew both of those pictures, so count the marks too, in case it lost some.
  text = lines_of(map).join("\n")
  expect text.count("@") == 1 and text.contains("*")
  expect text.count("^") == flight.course.terrain.sharp.size
}

// Reads a face's marks from the place where the screen's map has that face.
fn marks_shown(screen: [Text], comet: Comet, face: Face) -> Text {
  map = globe.draw(comet, other => unmarked(if other == face { "??" } else { "  " }))
  for row, line in lines_of(map) {
    if line.find('?') is some(column) { return "{text_at(screen, column + 2, row + 1, 2).trim()}" }
  }

  panic("the map hides no face")
}

// Each next hop is on its face, or else it's named under the map, with a mark that only its face
// has.
fn check_next_hops_are_found(flight: Flight, screen: [Text]) {
  legend = screen.find_where(line => line.contains("next hop")) else panic("the map has a legend")
  map = screen[1..legend].join("\n")
  var named = List<Text>()
  for direction in Direction.all {
    after = after_hop(flight, direction) else continue
    marks = marks_shown(screen, flight.course.terrain.comet, after.lander().spot.face)
    name = compass(direction).0
    if map.contains(name) {
      expect marks.contains(name) and map.count(name) == 1
    } else {
      mark = marks.first_bytes(1)
      expect map.count(mark) == 1 and "B01234567NES".contains(mark)
      named.push("{name} lands on {mark}")
    }
  }

  expect screen[legend + 1]
    == if named.is_empty() { "" } else { "  No room on the map: {named.join(", ")}" }
  expect screen[legend + 2].starts_with("NEARBY SURFACE")
}

fn check_screen(flight: Flight) {
  check_panels(flight, none)
  if beacon.current(flight) is some(lit) { check_panels(flight, lit) }
}

fn check_panels(flight: Flight, lit: Beacon?) {
  has_name = lit?.face == flight.course.site or lit?.face == flight.lander().spot.face
  marked = if has_name { none } else { lit?.face }
  check_nearby_surface(flight, marked)
  check_six_sides(flight)
  check_forecast(flight, lit)
  check_map(flight, marked)

  canvas = draw(flight, lit)
  lines = lines_of(canvas)
  check_next_hops_are_found(flight, lines)

  // No panel is written over another.
  screen = lines.join("\n")
  map = journey_map(flight, MapMarks(flight, marked))
  ground = lines_of(map) + lines_of(nearby_surface(flight, marked))
  for line in ground + six_sides(flight) + next_hop(flight, lit) {
    expect screen.contains(line.trim_end())
  }

  // The marks on those two panels are green, and nothing else is.
  expect green_places(canvas).size == places_of_b(ground).size
  expect green_places(canvas).all(((column, row)) => text_at(lines, column, row, 1) == "B")

  expect screen.contains("B beacon") == (marked is not none)
  expect screen.lines().all(line => line.size < 80)
}

fn check_every_screen(flight: Flight) {
  check_screen(flight)
  for next in after_each_hop(flight) { check_every_screen(next) }
}

test "every screen of the first two comets is true, up to each crash, win and last bounce" {
  check_every_screen(Flight(Puzzle(each(1, 2)).course))
}

test "each screen of a journey on a larger comet is true" (level: Level, route: List<Direction>) {
  var flight = Flight(Puzzle(level).course)
  check_screen(flight)
  for direction in route {
    if flight.hop(direction) { check_screen(flight) }
  }
}

test "each screen on the way home is true, with its beacon" (number: Number) {
  puzzle = Puzzle(number)
  var flight = Flight(puzzle.course)
  for direction in puzzle.route {
    check_screen(flight)
    expect flight.hop(direction)
  }
}

test "the nearby surface shows no next hop after a crash or a win, though bounces are left" {
  flight = each(
    flown(slab(top(1, 4), [top(1, 1)], [1, 1]), [:north]),
    flown(slab(top(1, 4), [], [2, 2, 1]), [:north, :north]),
  )
  expect not lines_of(nearby_surface(flight)).join("").contains("[")
}
