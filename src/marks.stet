// Decides which marks each face has on the map, which come first, and which have no room.
import ./beacon { Beacon }
import ./comet { Direction, Face }
import ./flight { Course, Flight }
import ./globe
import ./paint { beacon_mark, unmarked }

pub table Ground | map_mark: Str | nearby_mark: Str | phrase: Str {
  smooth         | ""            | "."              | "smooth ground"
  sharp          | "^"           | "^"              | "sharp ground"
  sunny          | "*"           | "*"              | "the sunny site"
}

pub fn ground_at(course: Course, face: Face) -> Ground {
  if face == course.site {
    :sunny
  } else if course.terrain.sharp.has(face) {
    :sharp
  } else {
    :smooth
  }
}

// Only a face with no better name is marked as the beacon's.
pub type BeaconPlace = site | here | marked

pub fn place_of(flight: Flight, lit: Beacon) -> BeaconPlace {
  if lit.face == flight.course.site { return :site }
  if lit.face == flight.lander().spot.face { :here } else { :marked }
}

pub fn marked_face(flight: Flight, lit: Beacon?) -> Face? {
  if place_of(flight, try lit) == :marked { lit?.face } else { none }
}

// What a face can show beside its ground's own mark.
pub type Mark =
  | beacon
  | lander
  | stop(Size)  // where the lander was after that many hops
  | next_hop(Direction)
  | flown_over

pub fn Mark.symbol(self) -> Text {
  match self {
    :beacon => beacon_mark().text
    :lander => "@"
    :stop(made) => "{made}"
    :next_hop(direction) => letter(direction)
    :flown_over => "."
  }
}

pub fn letter(direction: Direction) -> Text { direction.name.first_bytes(1).upper_ascii() }

// The marks of one screen's map.
pub type MapMarks {
  course: read Course,
  beacon_face: Face?,
  path: Map<Face, Mark>,
  next_hops: List<(Direction, Face)>,
}

pub fn MapMarks.new(flight: Flight, beacon_face: Face?) -> MapMarks {
  next_hops = Direction.all.filter_map(direction => {
    landing = try flight.forecast(direction)
    (direction, landing.spot.face)
  })

  MapMarks { course: flight.course, beacon_face, path: path_marks(flight), next_hops }
}

// Gives each face of the journey one mark: its latest landing, or else a dot if it was flown over.
fn path_marks(flight: Flight) -> Map<Face, Mark> {
  course = flight.course
  var spot = course.start.spot, path = Map<Face, Mark>()
  for made, landing in flight.landings {
    path[spot.face] = :stop(made)
    for _ in 0..course.bounces[made] {
      spot = course.terrain.comet.step(spot, landing.direction)
      if not path.has(spot.face) { path[spot.face] = :flown_over }
    }
  }

  path[spot.face] = :lander
  path
}

// All of a face's marks, in the order in which they get room.
fn MapMarks.all_on(self, face: Face) -> List<Mark> {
  var marks = List<Mark>()
  if face == @beacon_face { marks.push(:beacon) }

  // A dot says less than a letter does, so it never takes the room that a next hop needs. It also
  // couldn't name its face in the row under the legend, since many faces have one.
  hops = @next_hops.filter(hop => hop.1 == face).map(hop => Mark.next_hop(hop.0))
  if @path.get(face) is some(step) and (step != :flown_over or hops.is_empty()) { marks.push(step) }

  marks + hops
}

// The ground's own mark always shows, and the others get the room that's left.
fn MapMarks.shown_on(self, face: Face) -> List<Mark> {
  var marks = @all_on(face)
  marks.truncate(globe.label_size - ground_at(@course, face).map_mark.size)
  marks
}

// Each next hop whose letter has no room, with the first mark on the face where it lands.
pub fn MapMarks.crowded_out(self) -> List<(Direction, Mark)> {
  @next_hops.filter_map(((direction, face)) => {
    shown = @shown_on(face)
    if shown.has(:next_hop(direction)) { none } else { (direction, shown[0]) }
  })
}

pub fn MapMarks.label(self, face: Face) -> globe.Label {
  shown = @shown_on(face)
  ground = ground_at(@course, face)

  // The site fills its face when nothing else needs the room, so that it's easy to find.
  filler = if shown.is_empty() and ground == :sunny { ground.map_mark } else { " " }
  unused = globe.label_size - shown.size - ground.map_mark.size
  drawn = shown.map(mark => if mark == :beacon { beacon_mark() } else { unmarked(mark.symbol()) })
  paint.join([unmarked(filler.repeat(unused))] + drawn + [unmarked(ground.map_mark)])
}
