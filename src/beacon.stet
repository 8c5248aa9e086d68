// Beacons are goals on the way home. They're worked out afresh from the hops that have been flown,
// so it can't matter when they were turned on, or what was undone.
import ./comet { Direction, Face }
import ./flight { Flight }
import ./lander { Lander }
import ./orientation { Side }
import ./search { Route, way_home }

// Hops are counted from the start of the flight.
pub data Beacon {
  face: Face,
  side: Side,
  hop: Size,
  lit_at: Size,   // how many hops had been made when it was lit
  home_at: Size,  // the hop that ends each shortest way home from there
}

const hops_ahead = 2

// The beacons that this flight has lit, in order.
pub fn trail(flight: Flight) -> List<Beacon> {
  var beacons = List<Beacon>(), made = 0
  while made <= flight.landings.size {
    beacon = light(flight.rewound_to(made)) else break
    beacons.push(beacon)
    made = beacon.hop
  }

  beacons
}

// A beacon stays until its hop has been made, even if it's out of reach.
pub fn Beacon.is_current(self, flight: Flight) -> Bool { @lit_at <= flight.landings.size < @hop }

pub fn current(flight: Flight) -> Beacon? {
  latest = try trail(flight).last()
  if latest.is_current(flight) { latest } else { none }
}

// Returns none if the lander is home, or has no way there.
fn light(flight: Flight) -> Beacon? {
  way = try way_home(flight)
  if way.is_empty() { return none }

  hops = way.first_items(hops_ahead)
  var lander = flight.lander()
  for at, direction in hops {
    lander = lander.hop(flight.course.terrain.comet, direction, flight.bounces_left()[at])
  }

  made = flight.landings.size
  Beacon {
    face: lander.spot.face,
    side: lander.side_down(),
    hop: made + hops.size,
    lit_at: made,
    home_at: made + way.size,
  }
}

fn Beacon.matches(self, lander: Lander) -> Bool {
  lander.spot.face == @face and lander.side_down() == @side
}

pub type Verdict = reached | missed | turned_wrong

// Returns none unless the flight's latest hop was this beacon's.
pub fn Beacon.verdict(self, flight: Flight) -> Verdict? {
  if flight.landings.size != @hop { return none }
  if not @matches(flight.lander()) { return :missed }

  // The hops so far begin a shortest way if the lander can still be home on time.
  if way_home(flight)?.size == @home_at - @hop { :reached } else { :turned_wrong }
}

// The first of the shortest ways home that reach this beacon, or none if it's out of reach.
pub fn Beacon.way_through(self, flight: Flight) -> Route? {
  if flight.landings.size >= @hop {
    return if @verdict(flight) == :reached { way_home(flight) } else { none }
  }

  for direction in Direction.all {
    var next = copy flight
    if next.hop(direction) and @way_through(next) is some(rest) { return [direction] + rest }
  }

  none
}
