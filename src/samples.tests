// What several modules' tests share: a course that's small enough to work out by hand, helpers that
// make hops, and a slow search.
import ./comet { Comet, Direction, Face, Spot }
import ./flight { Bounces, Course, Flight, Terrain }
import ./lander { Lander }
import ./orientation { Orientation }
import ./space { Point }

// These comets have every difficulty that there is.
pub type Level = Int where 1 <= it <= 12

pub fn top(x: Int, y: Int) -> Face { Face { cube: Point { x, y, z: 0 }, up: :plus_z } }

// A slab of 3 by 5 cubes. The lander starts on top(1, 0), with its legs down and its camera to the
// north, so it has its camera down on top(1, 1) and its legs down again on top(1, 4).
pub fn slab(site: Face, sharp: [Face], bounces: Bounces) -> Course {
  Course {
    terrain: Terrain { comet: Comet.block(3, 5, 1), sharp: Set.of(sharp) },
    start: Lander { spot: Spot(top(1, 0), :plus_y), orientation: Orientation(:minus_z, :plus_y) },
    site,
    bounces,
  }
}

// Every hop has to be made.
pub fn flown(course: Course, route: [Direction]) -> Flight {
  var flight = Flight(course)
  for direction in route { expect flight.hop(direction) }
  flight
}

// Returns none if the flight is over.
pub fn after_hop(flight: Flight, direction: Direction) -> Flight? {
  var next = copy flight
  if next.hop(direction) { next } else { none }
}

// The flight after each hop that it could make next.
pub fn after_each_hop(flight: Flight) -> List<Flight> {
  Direction.all.filter_map(direction => after_hop(flight, direction))
}

// Plays every way of going on, in the order north, east, south, west, and keeps the shortest wins.
pub fn shortest_ways(flight: Flight) -> List<List<Direction>> {
  if flight.status() == :won { return [[]] }

  var ways = List<List<Direction>>()
  for direction in [Direction.north, :east, :south, :west] {
    next = after_hop(flight, direction) else continue
    for rest in shortest_ways(next) { ways.push([direction] + rest) }
  }

  fewest = ways.map(way => way.size).min()
  ways.filter(way => way.size == fewest)
}
