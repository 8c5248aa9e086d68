// Beacons are goals on the way home. They're worked out afresh from the hops that have been flown,
// so it can't matter when they were turned on, or what was undone.
part beacon_proof

import ./comet { Direction, Face }
import ./flight { Flight, hops_lead_on, ways_home_join }
import ./lander { Lander }
import ./orientation { Side }
import ./rules { Launch, ends_in_two_parts, is_crashed }
import ./search { Route, way_home }

// Hops are counted from the start of the flight.
pub data Beacon {
  face: Face,
  side: Side,
  hop: Size,
  lit_at: Size,   // how many hops had been made when it was lit
  home_at: Size,  // the hop that ends each shortest way home from there
}

const hops_ahead = 2

// The beacons that this flight has lit, in order.
pub fn trail(flight: Flight) -> List<Beacon> {
  claim every lit in result { lit.was_lit_in(flight) }

  // One is lit at the start and one at each beacon's hop, unless the flight is won or lost there.
  claim every at, lit in result { lit.lit_at == next_lighting(result[..at]) }
  claim next_lighting(result) > flight.landings.size
    or is_decided(flight.launch_after(next_lighting(result)), flight.course.site)

  var beacons = List<Beacon>(), made = 0
  while made <= flight.landings.size {
    invariant made == next_lighting(beacons)
    decreases flight.landings.size + hops_ahead - made

    beacon = light(flight.rewound_to(made)) else break
    beacons.push(beacon)
    made = beacon.hop
  }

  beacons
}

// A beacon stays until its hop has been made, even if it's out of reach.
fn Beacon.is_current(self, flight: Flight) -> Bool { @lit_at <= flight.landings.size < @hop }

pub fn current(flight: Flight) -> Beacon? {
  claim if result is some(lit) { lit.was_lit_in(flight) and flight.landings.size < lit.hop }
  claim every lit in trail(flight) {
    if flight.landings.size < lit.hop { result == lit }
  }

  current_of(trail(flight), flight)
}

fn current_of(beacons: [Beacon], flight: Flight) -> Beacon? {
  latest = try beacons.last()
  if latest.is_current(flight) { latest } else { none }
}

// All that the player is told about a flight's beacons.
pub data Progress {
  verdict: Verdict?,  // on the latest hop, if it was a beacon's
  current: Beacon?,
  hops_since_lit: Size,  // since the latest beacon was lit, even if it's no longer current
}

pub fn progress(flight: Flight) -> Progress {
  claim result.current == current(flight)

  beacons = trail(flight)
  latest = beacons.last() else panic("every comet has a way home from its start")
  Progress {
    verdict: beacons.filter_map(lit => lit.verdict(flight)).first(),
    current: current_of(beacons, flight),
    hops_since_lit: flight.landings.size - latest.lit_at,
  }
}

// Returns none if the lander is home, or has no way there.
fn light(flight: Flight) -> Beacon? {
  spec launch = flight.launch_after(flight.landings.size)
  claim match result {
    some(lit) => lit.lit_at == flight.landings.size and lit.is_lit_from(launch, flight.course.site)
    none => is_decided(launch, flight.course.site)
  }

  way = try way_home(flight)
  if way.is_empty() { return none }

  hops = way.first_items(hops_ahead)
  var lander = flight.lander()
  for at, direction in hops {
    invariant lander == launch.end_of(way[..at])

    lander = lander.hop(flight.course.terrain.comet, direction, flight.bounces_left()[at])
  }

  made = flight.landings.size
  Beacon {
    face: lander.spot.face,
    side: lander.side_down(),
    hop: made + hops.size,
    lit_at: made,
    home_at: made + way.size,
  }
}

fn Beacon.matches(self, lander: Lander) -> Bool {
  lander.spot.face == @face and lander.side_down() == @side
}

pub type Verdict = reached | missed | turned_wrong

// Returns none unless the flight's latest hop was this beacon's.
pub fn Beacon.verdict(self, flight: Flight) -> Verdict? {
  claim (result is none) == (flight.landings.size != @hop)
  claim if result is some(verdict) and @was_lit_in(flight) {
    (verdict == :reached) == @was_reached_in(flight)
      and (verdict == :missed) == not @is_met_by(flight.lander())
  } by {
    reaching_is_staying_on_time(self, flight)
    no_way_is_sooner(self, flight, @hop)
  }

  if flight.landings.size != @hop { return none }
  if not @matches(flight.lander()) { return :missed }

  // The hops so far begin a shortest way if the lander can still be home on time.
  if way_home(flight)?.size == @home_at - @hop { :reached } else { :turned_wrong }
}

// The first of the shortest ways home that reach the current beacon, if it can be reached.
pub fn guided_way(flight: Flight) -> Route? {
  spec site = flight.course.site
  spec made = flight.landings.size
  spec launch = flight.launch_after(made)
  claim match result {
    some(way) => launch.is_shortest_win(site, way)
      and current(flight) is some(lit)
      and lit.lies_on(launch, site, made, way)
    none => if current(flight) is some(lit) {
      every way: Route { not lit.lies_on(launch, site, made, way) }
    }
  }

  beacon = try current(flight)
  proof no_way_is_sooner(beacon, flight, made)
  beacon.way_through(flight)
}

fn Beacon.way_through(self, flight: Flight) -> Route? {
  spec site = flight.course.site
  spec made = flight.landings.size
  spec launch = flight.launch_after(made)
  proved require takes_at_least(launch, site, @home_at - made)
  claim match result {
    some(way) => @lies_on(launch, site, made, way)
    none => every way: Route { not @lies_on(launch, site, made, way) }
  }

  decreases @hop - flight.landings.size

  if flight.landings.size >= @hop {
    return if @verdict(flight) == :reached { way_home(flight) } else { none }
  }

  for at, direction in Direction.all {
    invariant every way: Route {
      if @lies_on(launch, site, made, way) { Int(way[0]) >= at }
    }

    var next = copy flight
    if not next.hop(direction) {
      // The flight is over, so no hop can begin a way home.
      prove every way: Route { launch.end_of(way[..0]) == flight.lander() }
      return none
    }

    proof ways_through_go_hop_by_hop(self, flight, next, direction)
    if @way_through(next) is some(rest) { return [direction] + rest }

    // If a way through began with this hop, the rest of it would have been found.
    prove every way: Route {
      if way.first() == direction { not @lies_on(launch, site, made, way) }
    } by {
      prove not @lies_on(next.launch_after(made + 1), site, made + 1, way[1..])
    }
  }

  none
}
