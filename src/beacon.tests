import ./orientation { Side }
import ./puzzle { Number, Puzzle }
import ./samples { after_each_hop, shortest_ways }

// A slow model of a beacon, which keeps all the shortest ways home from where it was lit.
data Model { ways: List<Route>, goal: Lander, lit_at: Int, hop: Int }

fn light_model(take flight: Flight) -> Model? {
  ways = shortest_ways(flight)
  if flight.status() != :tumbling or ways.is_empty() { return none }

  lit_at = flight.landings.size
  for direction in ways[0].first_items(2) { expect flight.hop(direction) }
  Model { ways, goal: flight.lander(), lit_at, hop: flight.landings.size }
}

fn Model.verdict(self, flight: Flight) -> Verdict {
  lander = flight.lander()
  if lander.spot.face != @goal.spot.face or lander.side_down() != @goal.side_down() {
    return :missed
  }

  since = flight.landings[@lit_at..].map(landing => landing.direction)
  if @ways.any(way => way.first_items(since.size) == since) { :reached } else { :turned_wrong }
}

// Brings the model up to date with the latest hop, and compares the beacons with it.
fn check_beacons(flight: Flight, edit model: Model?) {
  var verdicts = List<Verdict>()
  if model is some(lit) and lit.hop == flight.landings.size {
    verdicts.push(lit.verdict(flight))
    model = light_model(copy flight)
  }

  expect trail(flight).filter_map(beacon => beacon.verdict(flight)) == verdicts
  expect progress(flight).verdict == verdicts.first()
  expect current(flight).map(lit => (lit.face, lit.side, lit.hop, lit.lit_at))
    == model.map(lit => (lit.goal.spot.face, lit.goal.side_down(), lit.hop, lit.lit_at))
}

fn check_every_flight(flight: Flight, take model: Model?) {
  check_beacons(flight, edit model)
  for next in after_each_hop(flight) { check_every_flight(next, copy model) }
}

test "every flight on the first comets lights and reaches the model's beacons" {
  flight = Flight(Puzzle(each(1..=5)).course)
  check_every_flight(flight, light_model(copy flight))
}

test "every flight from a chosen start lights and reaches the model's beacons" {
  (number, side) = each((1, Side.camera), (3, Side.drill), (5, Side.drill))
  flight = Flight(Puzzle(number).course.with_side_down(side))
  check_every_flight(flight, light_model(copy flight))
}

// A hop that's none keeps to a shortest way if there is one, since random hops are soon lost.
test "a flight on any comet agrees with the model" (number: Number, hops: [Direction?; 7]) {
  var flight = Flight(Puzzle(number).course), model = light_model(copy flight)
  check_beacons(flight, edit model)
  for hop in hops {
    if flight.status() != :tumbling { break }

    way = way_home(flight) else [:north]
    expect flight.hop(hop else way[0])
    check_beacons(flight, edit model)
  }
}

// Flies on in every way that misses no beacon, and returns how many ways that is.
fn follow_beacons(flight: Flight, fewest: Int) -> Int {
  beacon = current(flight) else {
    expect flight.status() == :won and flight.landings.size == fewest
    return 1
  }

  var ways = 0
  for next in after_each_hop(flight) {
    if beacon.verdict(next) is none | some(:reached) { ways += follow_beacons(next, fewest) }
  }

  if beacon.lit_at == flight.landings.size { expect ways > 0 }
  ways
}

test "each beacon can be reached, and reaching them all wins in the fewest hops" {
  puzzle = Puzzle(each(1..=20))
  expect follow_beacons(Flight(puzzle.course), puzzle.route.size) > 0
}
