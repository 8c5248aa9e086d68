// What it means to light a beacon and to reach it, in the words of rules.stet, and what follows.
part of beacon

spec fn Beacon.is_met_by(self, lander: Lander) -> Bool {
  lander.spot.face == @face and lander.orientation.side_facing(@face.up.opposite()) == @side
}

// From a launch after `made` hops, the way meets the beacon at its hop, and gets home on time.
pub spec fn Beacon.lies_on(self, launch: Launch, site: Face, made: Int, way: [Direction]) -> Bool {
  made <= @hop <= @home_at
    and made + way.size == @home_at
    and launch.wins(site, way)
    and @is_met_by(launch.end_of(way[..@hop - made]))
}

spec fn takes_at_least(launch: Launch, site: Face, hops: Int) -> Bool {
  every way: Route {
    if launch.wins(site, way) { way.size >= hops }
  }
}

// The beacon is the second landing of a shortest way home, or the only one.
spec fn Beacon.is_lit_from(self, launch: Launch, site: Face) -> Bool {
  @lit_at < @hop
    and @hop == min(@lit_at + 2, @home_at)
    and takes_at_least(launch, site, @home_at - @lit_at)
    and any way: Route { @lies_on(launch, site, @lit_at, way) }
}

spec fn Beacon.was_lit_in(self, flight: Flight) -> Bool {
  @lit_at <= flight.landings.size and @is_lit_from(flight.launch_after(@lit_at), flight.course.site)
}

// How many hops are made before the beacon that follows these is lit.
spec fn next_lighting(beacons: [Beacon]) -> Int { beacons.last()?.hop else 0 }

spec fn is_decided(launch: Launch, site: Face) -> Bool {
  launch.wins(site, []) or launch.is_lost(site)
}

// From where it was lit, these hops meet the beacon at its hop, and begin a shortest way home.
spec fn Beacon.is_reached_by(self, launch: Launch, site: Face, hops: [Direction]) -> Bool {
  @lit_at + hops.size == @hop
    and @is_met_by(launch.end_of(hops))
    and any way: Route { launch.is_shortest_win(site, way) and hops.is_prefix_of(way) }
}

spec fn Beacon.was_reached_in(self, flight: Flight) -> Bool {
  @lit_at <= @hop <= flight.landings.size
    and @is_reached_by(
      flight.launch_after(@lit_at),
      flight.course.site,
      flight.hops_between(@lit_at, @hop),
    )
}

// Whatever is flown after a beacon is lit, no way gets home sooner than the beacon's own.
proof fn no_way_is_sooner(beacon: Beacon, flight: Flight, made: Int) {
  require beacon.was_lit_in(flight), beacon.lit_at <= made <= flight.landings.size

  spec site = flight.course.site
  claim takes_at_least(flight.launch_after(made), site, beacon.home_at - made)

  prove every way: Route {
    if flight.launch_after(made).wins(site, way) { made + way.size >= beacon.home_at }
  } by {
    ways_home_join(flight, beacon.lit_at, made, way)
  }
}

// So the code can judge a beacon by where the lander is, without looking at how it got there.
proof fn reaching_is_staying_on_time(beacon: Beacon, flight: Flight) {
  require beacon.was_lit_in(flight), beacon.hop <= flight.landings.size

  spec site = flight.course.site
  spec landed = flight.launch_after(beacon.hop)
  claim beacon.was_reached_in(flight)
    == any rest: Route { beacon.lies_on(landed, site, beacon.hop, rest) }

  lit = flight.launch_after(beacon.lit_at)
  hops = flight.hops_between(beacon.lit_at, beacon.hop)
  hops_lead_on(flight, beacon.lit_at, beacon.hop)
  prove every rest: Route {
    if beacon.lies_on(landed, site, beacon.hop, rest) { beacon.was_reached_in(flight) }
  } by {
    prove lit.is_shortest_win(site, hops + rest) and hops.is_prefix_of(hops + rest)
  }

  prove every way: Route {
    if beacon.is_met_by(landed.start)
        and lit.is_shortest_win(site, way)
        and hops.is_prefix_of(way) {
      beacon.lies_on(landed, site, beacon.hop, way[hops.size..])
    }
  } by {
    ways_home_join(flight, beacon.lit_at, beacon.hop, way[hops.size..])
  }
}

// `next` is the flight after one more hop, in that direction.
proof fn ways_through_go_hop_by_hop(
  beacon: Beacon,
  flight: Flight,
  next: Flight,
  direction: Direction,
) {
  require identical(next.course, flight.course), flight.landings.size < beacon.hop
  require next.landings.size == flight.landings.size + 1,
    flight.landings.is_prefix_of(next.landings)
  require next.landings[flight.landings.size].direction == direction

  spec site = flight.course.site
  spec made = flight.landings.size
  spec before = flight.launch_after(made)
  spec after = next.launch_after(made + 1)
  claim every rest: Route {
    beacon.lies_on(before, site, made, [direction] + rest)
      == beacon.lies_on(after, site, made + 1, rest)
  }

  claim if takes_at_least(before, site, beacon.home_at - made) {
    takes_at_least(after, site, beacon.home_at - made - 1)
  }

  hops_lead_on(next, made, made + 1)
  prove every rest: Route {
    after.wins(site, rest) == before.wins(site, [direction] + rest)
  } by {
    ways_home_join(next, made, made + 1, rest)
  }

  left = beacon.hop - made - 1
  prove every rest: Route {
    if after.wins(site, rest) and left <= rest.size {
      before.end_of(([direction] + rest)[..left + 1]) == after.end_of(rest[..left])
    }
  } by {
    ends_in_two_parts(before, [direction], rest[..left])
  }
}

spec fn Beacon.is_safely_reached_by(self, launch: Launch, site: Face, hops: [Direction]) -> Bool {
  @is_reached_by(launch, site, hops)
    and every made in 0..=hops.size { not is_crashed(launch.end_of(hops[..made]), launch.terrain) }
}

pub proof fn every_beacon_can_be_reached(flight: Flight, beacon: Beacon) {
  require trail(flight).has(beacon)

  spec site = flight.course.site
  spec launch = flight.launch_after(beacon.lit_at)
  claim any hops: Route { beacon.is_safely_reached_by(launch, site, hops) }

  // The way that lit it gets home, so its first hops break no camera.
  count = beacon.hop - beacon.lit_at
  prove every way: Route {
    if beacon.lies_on(launch, site, beacon.lit_at, way) {
      beacon.is_safely_reached_by(launch, site, way[..count])
    }
  }
}

// After that many hops, the flight could still be won in as few as any flight on this course.
spec fn is_on_time(flight: Flight, made: Int) -> Bool {
  0 <= made <= flight.landings.size and any rest: Route {
    flight.launch_after(made).wins(flight.course.site, rest)
      and takes_at_least(flight.course.launch(), flight.course.site, made + rest.size)
  }
}

proof fn a_reached_beacon_loses_no_time(beacon: Beacon, flight: Flight) {
  require beacon.was_lit_in(flight), beacon.was_reached_in(flight)
  require beacon.lit_at == 0 or is_on_time(flight, beacon.lit_at)

  claim is_on_time(flight, beacon.hop)

  reaching_is_staying_on_time(beacon, flight)
  prove identical(flight.launch_after(0), flight.course.launch())

  // The flight was on time when the beacon was lit, so the beacon's way home is as short as any.
  prove takes_at_least(flight.course.launch(), flight.course.site, beacon.home_at)
}

proof fn reached_beacons_lose_no_time(flight: Flight, beacons: [Beacon], last: Int) {
  require 0 <= last < beacons.size
  require every lit in beacons { lit.was_lit_in(flight) and lit.was_reached_in(flight) }
  require every at, lit in beacons { lit.lit_at == next_lighting(beacons[..at]) }

  claim is_on_time(flight, beacons[last].hop)
  decreases last

  if last > 0 { reached_beacons_lose_no_time(flight, beacons, last - 1) }
  a_reached_beacon_loses_no_time(beacons[last], flight)
}

pub proof fn reaching_every_beacon_wins_in_the_fewest_hops(flight: Flight) {
  require not flight.course.launch().is_lost(flight.course.site)
  require every lit in trail(flight) { lit.was_reached_in(flight) }

  claim flight.status() == :won
  claim takes_at_least(flight.course.launch(), flight.course.site, flight.landings.size)

  beacons = trail(flight)
  made = next_lighting(beacons)
  prove identical(flight.launch_after(0), flight.course.launch())
  if not beacons.is_empty() {
    reached_beacons_lose_no_time(flight, beacons, beacons.size - 1)
  }

  // There's still a way home after the last beacon, so only a win can have kept the next unlit.
  prove flight.launch_after(made).wins(flight.course.site, [])
  prove made == flight.landings.size
}
