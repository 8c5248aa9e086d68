// Lays out what the player sees after each move.
import ./beacon { Beacon }
import ./canvas { Canvas }
import ./comet { Direction, Face }
import ./flight { Flight }
import ./globe
import ./marks { MapMarks, ground_at, letter, marked_face }
import ./nearby
import ./orientation { Side }
import ./paint { beacon_mark, unmarked }

// The six sides and the forecast begin here, to the right of the nearby surface.
pub const panel_column = 33

pub fn draw(flight: Flight, lit: Beacon? = none) -> Canvas {
  marked = marked_face(flight, lit)
  map_marks = MapMarks(flight, marked)
  var canvas = Canvas()
  canvas.write(0, 0, "MAP OF THE JOURNEY, from two sides that join along their outlines")
  canvas.paste(2, 1, journey_map(flight, map_marks))

  top = canvas.height() + 1
  canvas.write(2, top - 1, legend(marked is not none))
  canvas.write(2, top, crowded_out_hops(map_marks))
  canvas.write(0, top + 1, "NEARBY SURFACE, north up")
  canvas.paste(1, top + 2, nearby_surface(flight, marked))
  canvas.write(2, top + 15, "| --- ledge   # ### wall")
  canvas.write_lines(panel_column, top + 1, six_sides(flight) + [""] + next_hop(flight, lit))
  canvas
}

// The entries close up to make room for the beacon's.
fn legend(has_beacon: Bool) -> Text {
  entries: List<Text> = [
    "@ you", "* sunny site", "^ sharp", "0 1 2 . your path", "N E S W next hop",
  ]
  if has_beacon { (entries + ["B beacon"]).join("  ") } else { entries.join("   ") }
}

fn journey_map(flight: Flight, map_marks: MapMarks) -> Canvas {
  globe.draw(flight.course.terrain.comet, face => map_marks.label(face))
}

// The row under the legend.
fn crowded_out_hops(map_marks: MapMarks) -> Text {
  hops = map_marks.crowded_out().map(((hop, mark)) => "{letter(hop)} lands on {mark.symbol()}")
  if hops.is_empty() { "" } else { "No room on the map: {hops.join(", ")}" }
}

fn nearby_surface(flight: Flight, marked: Face? = none) -> Canvas {
  bounce = if flight.status() == :tumbling { flight.bounces_left().first() } else { none }
  nearby.draw(flight.course.terrain.comet, flight.lander().spot, (face, east, south) => {
    ground = ground_at(flight.course, face)
    if east == 0 and south == 0 { return unmarked(" @{ground.map_mark}".pad_end(3)) }

    is_landing = east * south == 0 and bounce == (east + south).abs()
    if face == marked {
      (left, right) = if is_landing { ("[", "]") } else { (" ", ground.map_mark) }
      return paint.join([unmarked(left), beacon_mark(), unmarked(right.pad_end(1))])
    }

    unmarked(if is_landing { "[{ground.nearby_mark}]" } else { " {ground.nearby_mark} " })
  })
}

// The legs and the camera decide the game, so they stand out.
pub fn side_name(side: Side) -> Text {
  if side is :legs | :camera { side.name.upper_ascii() } else { side.name }
}

fn centered(side: Side) -> Text {
  name = side_name(side)
  name.pad_start((9 + name.size) / 2).pad_end(9)
}

fn six_sides(flight: Flight) -> List<Text> {
  lander = flight.lander()
  sides = Direction.all.map(direction => centered(lander.side_toward(direction)))
  [north, east, south, west] = sides else panic("there are four directions")

  [
    "THE LANDER from above, north up",
    "           {north}",
    "          +---------+",
    "{west} |{centered(lander.side_up())}| {east}",
    "          +---------+",
    "           {south}",
    "  On the ground: {side_name(lander.side_down())}",
  ]
}

fn next_hop(flight: Flight, lit: Beacon? = none) -> List<Text> {
  if flight.status() != :tumbling { return [] }

  left = flight.bounces_left()
  var lines: List<Text> = ["NEXT HOP: {left[0].with_noun("square", "squares")}"]
  for direction in Direction.all {
    lines.push("  {letter(direction)}  {forecast(copy flight, direction, lit)}")
  }

  later = left[1..].map(bounce => "{bounce}").join(" ")
  lines
    + ["", if later == "" { "This is your last bounce." } else { "Bounces after that: {later}" }]
}

// Tries the hop on a copy of the flight, so that it can't differ from the real one.
fn forecast(take flight: Flight, direction: Direction, lit: Beacon?) -> Text {
  if not flight.hop(direction) { panic("only a flight that's under way has a forecast") }

  lander = flight.lander()
  ground = ground_at(flight.course, lander.spot.face)
  outcome = match flight.status() {
    :won => " - home!"
    :camera_broken => " - crash!"
    :tumbling if lit?.verdict(flight) == :reached => " - beacon!"
    :tumbling | :out_of_bounces => ""
  }

  "{side_name(lander.side_down())} down on {ground.phrase}{outcome}"
}
