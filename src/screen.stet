// Lays out what the player sees after each move.
import ./beacon { Beacon }
import ./canvas { Canvas }
import ./comet { Direction, Face }
import ./flight { Course, Flight }
import ./globe
import ./nearby
import ./orientation { Side }
import ./paint { beacon_mark }

const panel_column = 33

pub fn draw(flight: Flight, lit: Beacon? = none) -> List<Text> {
  marked = marked_face(flight, lit)
  var canvas = Canvas()
  canvas.write(0, 0, "MAP OF THE JOURNEY, from two sides that join along their outlines")
  canvas.write_lines(2, 1, journey_map(flight, marked))

  top = canvas.lines().size + 1
  canvas.write(2, top - 1, legend(marked is not none))
  canvas.write(2, top, crowded_out_hops(flight, marked))
  canvas.write(0, top + 1, "NEARBY SURFACE, north up")
  canvas.write_lines(1, top + 2, nearby_surface(flight, marked))
  canvas.write(2, top + 15, "| --- ledge   # ### wall")
  canvas.write_lines(panel_column, top + 1, six_sides(flight) + [""] + next_hop(flight, lit))
  canvas.lines()
}

// The entries close up to make room for the beacon's.
fn legend(has_beacon: Bool) -> Text {
  entries: List<Text> = [
    "@ you", "* sunny site", "^ sharp", "0 1 2 . your path", "N E S W next hop",
  ]
  if has_beacon { (entries + ["B beacon"]).join("  ") } else { entries.join("   ") }
}

pub fn letter(direction: Direction) -> Text { direction.name.first_bytes(1).upper_ascii() }

table Ground | map_mark: Str | nearby_mark: Str | phrase: Str {
  smooth     | ""            | "."              | "smooth ground"
  sharp      | "^"           | "^"              | "sharp ground"
  sunny      | "*"           | "*"              | "the sunny site"
}

fn ground_at(course: Course, face: Face) -> Ground {
  if face == course.site {
    :sunny
  } else if course.terrain.sharp.has(face) {
    :sharp
  } else {
    :smooth
  }
}

// Only a face with no better name is marked as the beacon's.
table BeaconPlace | phrase: Str {
  site            | "the sunny site"
  here            | "this face"
  marked          | "B"
}

fn place_of(flight: Flight, lit: Beacon) -> BeaconPlace {
  if lit.face == flight.course.site { return :site }
  if lit.face == flight.lander().spot.face { :here } else { :marked }
}

fn marked_face(flight: Flight, lit: Beacon?) -> Face? {
  if place_of(flight, try lit) == :marked { lit?.face } else { none }
}

// What the beacon asks the player to do.
pub fn goal(flight: Flight, lit: Beacon) -> Text {
  "land hop {lit.hop} on {place_of(flight, lit).phrase} with {side_name(lit.side)} down"
}

fn journey_map(flight: Flight, marked: Face? = none) -> List<Text> {
  path = path_marks(flight)
  globe.draw(flight.course.terrain.comet, face => {
    marks = marks_on(face, flight, path, marked)
    ground = ground_at(flight.course, face)
    if marks == "" and ground == :sunny { return "**" }
    "{marks}{ground.map_mark}".pad_start(2)
  })
}

// As many of a face's marks as the map has room for, beside the ground's own.
fn marks_on(face: Face, flight: Flight, path: Map<Face, Text>, marked: Face?) -> Text {
  hops =
    Direction.all.filter(way => flight.forecast(way)?.spot.face == face).map(way => letter(way))
  step = path.get(face) else ""
  journey = if step == "." and not hops.is_empty() { hops.join("") } else { step + hops.join("") }
  marks = if face == marked { "{beacon_mark}{journey}" } else { journey }
  "{marks.first_bytes(2 - ground_at(flight.course, face).map_mark.size)}"
}

// Names each next hop whose letter isn't on the map, and the first mark on the face where it lands.
fn crowded_out_hops(flight: Flight, marked: Face?) -> Text {
  path = path_marks(flight)
  var hops = List<Text>()
  for way in Direction.all {
    landing = flight.forecast(way) else continue
    marks = marks_on(landing.spot.face, flight, path, marked)
    if not marks.contains(letter(way)) {
      hops.push("{letter(way)} lands on {marks.first_bytes(1)}")
    }
  }

  // A B here only refers to the beacon's mark, so it's spelled out before it can be colored.
  if hops.is_empty() { "" } else { paint.spell_marks("No room on the map: {hops.join(", ")}") }
}

// Numbers each landing, and dots the squares that were flown over.
fn path_marks(flight: Flight) -> Map<Face, Text> {
  course = flight.course
  var spot = course.start.spot, marks = Map<Face, Text>()
  marks[spot.face] = "0"
  for at, landing in flight.landings {
    for _ in 0..course.bounces[at] {
      spot = course.terrain.comet.step(spot, landing.direction)
      if not marks.has(spot.face) { marks[spot.face] = "." }
    }

    marks[spot.face] = "{at + 1}"
  }

  marks[spot.face] = "@"
  marks
}

fn nearby_surface(flight: Flight, marked: Face? = none) -> List<Text> {
  bounce = if flight.status() == :tumbling { flight.bounces_left().first() } else { none }
  nearby.draw(flight.course.terrain.comet, flight.lander().spot, (face, east, south) => {
    ground = ground_at(flight.course, face)
    if east == 0 and south == 0 { return " @{ground.map_mark}".pad_end(3) }

    is_landing = east * south == 0 and bounce == (east + south).abs()
    if face == marked {
      return if is_landing {
        "[{beacon_mark}]"
      } else {
        " {beacon_mark}{ground.map_mark}".pad_end(3)
      }
    }

    if is_landing { "[{ground.nearby_mark}]" } else { " {ground.nearby_mark} " }
  })
}

// The legs and the camera decide the game, so they stand out.
pub fn side_name(side: Side) -> Text {
  if side is :legs | :camera { side.name.upper_ascii() } else { side.name }
}

fn centered(side: Side) -> Text {
  name = side_name(side)
  name.pad_start((9 + name.size) / 2).pad_end(9)
}

fn six_sides(flight: Flight) -> List<Text> {
  lander = flight.lander()
  [north, east, south, west] = Direction.all.map(way => centered(lander.side_toward(way))) else {
    panic("there are four directions")
  }

  [
    "THE LANDER from above, north up",
    "           {north}",
    "          +---------+",
    "{west} |{centered(lander.side_up())}| {east}",
    "          +---------+",
    "           {south}",
    "  On the ground: {side_name(lander.side_down())}",
  ]
}

fn next_hop(flight: Flight, lit: Beacon? = none) -> List<Text> {
  if flight.status() != :tumbling { return [] }

  left = flight.bounces_left()
  var lines: List<Text> = ["NEXT HOP: {left[0].with_noun("square", "squares")}"]
  for direction in Direction.all {
    lines.push("  {letter(direction)}  {forecast(copy flight, direction, lit)}")
  }

  later = left[1..].map(bounce => "{bounce}").join(" ")
  lines
    + ["", if later == "" { "This is your last bounce." } else { "Bounces after that: {later}" }]
}

// Tries the hop on a copy of the flight, so that it can't differ from the real one.
fn forecast(take flight: Flight, direction: Direction, lit: Beacon?) -> Text {
  if not flight.hop(direction) { panic("only a flight that's under way has a forecast") }

  lander = flight.lander()
  ground = ground_at(flight.course, lander.spot.face)
  outcome = match flight.status() {
    :won => " - home!"
    :camera_broken => " - crash!"
    :tumbling if lit?.verdict(flight) == :reached => " - beacon!"
    :tumbling | :out_of_bounces => ""
  }

  "{side_name(lander.side_down())} down on {ground.phrase}{outcome}"
}
