import ./comet { Direction }
import ./puzzle { Puzzle }
import ./samples { Level, after_each_hop, shortest_ways }

test "following a hint wins, whatever was flown before" (level: Level, flown: List<Direction>) {
  var flight = Flight(Puzzle(level).course)
  for direction in flown { _ = flight.hop(direction) }

  hint = for_flight(copy flight)
  for _ in 0..hint.undos { expect flight.undo() }
  for direction in hint.route { expect flight.hop(direction) }
  expect flight.status() == :won
}

test "a player on a winning route is never sent back" {
  puzzle = Puzzle(each(1..=10))
  var flight = Flight(puzzle.course)
  for at, direction in puzzle.route {
    hint = for_flight(copy flight)
    expect hint.undos == 0 and hint.route.size == puzzle.route.size - at
    expect flight.hop(direction)
  }
}

// Checks the hint here, and after every way of going on. `undos` is how far back the last flight
// that could still be won is, if this one can't.
fn check_every_hint(flight: Flight, undos: Int) {
  needed = if shortest_ways(flight).is_empty() { undos } else { 0 }
  expect for_flight(copy flight).undos == needed
  for next in after_each_hop(flight) { check_every_hint(next, needed + 1) }
}

test "wherever the player gets to, a hint takes back no hop that could be kept" {
  check_every_hint(Flight(Puzzle(each(1..=3)).course), 0)
}

fn reaches_beacon(take flight: Flight, way: [Direction]) -> Bool {
  lit = beacon.current(flight) else return false
  for direction in way.first_items(lit.hop - flight.landings.size) { expect flight.hop(direction) }
  lit.verdict(flight) == :reached
}

fn check_hint_with_beacons(flight: Flight) {
  plain = for_flight(copy flight)
  kept = flight.rewound_to(flight.landings.size - plain.undos)
  ways = shortest_ways(kept)
  route = ways.first_where(way => reaches_beacon(copy kept, way)) else plain.route
  expect for_flight(copy flight, has_beacons: true) == Hint { undos: plain.undos, route }
}

test "within two hops of a comet's route, a hint leads to any beacon that can be reached" {
  puzzle = Puzzle(each(1, 2, 3, 5, 7, 10, 19))
  var flight = Flight(puzzle.course)
  for onward in puzzle.route {
    strays = after_each_hop(flight)
    expect strays.size == 4
    for strayed in strays {
      check_hint_with_beacons(strayed)
      for further in after_each_hop(strayed) { check_hint_with_beacons(further) }
    }

    check_hint_with_beacons(flight)
    expect flight.hop(onward)
  }
}
