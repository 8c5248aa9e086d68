import ./flight { Flight }
import ./puzzle { Puzzle }
import ./samples { shortest_ways, slab, top }

// The test sorts these, since a course's bounces never grow longer.
type UnsortedBounces = List<Bounce> where it.size <= 5

test "the search agrees with playing every route" (
  site: u8,
  sharp: List<u8>,
  bounces: UnsortedBounces,
) {
  faces = slab(top(0, 0), [], []).terrain.comet.exposed_faces().filter(face => face != top(1, 0))
  course = slab(
    faces[Int(site) % faces.size],
    sharp.map(at => faces[Int(at) % faces.size]),
    bounces.sorted().reversed(),
  )
  found = soft_landings(course.terrain, course.start, course.bounces)
  route = found.get(course.site)
  expect route?.size == shortest_ways(Flight(course)).first()?.size
  if route is some(hops) { expect course.is_won_by(hops) }
}

test "the search won't go by way of a broken camera" {
  smooth = slab(top(1, 4), [], [1, 1, 1, 1])
  expect soft_landings(smooth.terrain, smooth.start, smooth.bounces).get(top(1, 4))?.size == 4

  sharp = slab(top(1, 4), [top(1, 1)], [1, 1, 1, 1])
  expect not soft_landings(sharp.terrain, sharp.start, sharp.bounces).has(top(1, 4))
}

test "of the shortest ways home, the search gives the first in the order of the compass" {
  var flight = Flight(Puzzle(each(1..=20)).course)
  while flight.status() == :tumbling {
    first = shortest_ways(flight)[0]
    expect way_home(flight) == first
    expect flight.hop(first[0])
  }
}
