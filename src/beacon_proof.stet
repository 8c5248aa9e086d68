// What it means to light a beacon and to reach it, in the words of rules.stet, and what follows.
part of beacon

spec fn Beacon.is_met_by(self, lander: Lander) -> Bool {
  lander.spot.face == @face and lander.orientation.side_facing(@face.up.opposite()) == @side
}

// From a launch after `made` hops, the way meets the beacon at its hop, and gets home on time.
pub spec fn Beacon.lies_on(self, launch: Launch, site: Face, made: Int, way: [Direction]) -> Bool {
  made <= @hop <= @home_at
    and made + way.size == @home_at
    and launch.wins(site, way)
    and @is_met_by(launch.end_of(way[..@hop - made]))
}

spec fn takes_at_least(launch: Launch, site: Face, hops: Int) -> Bool {
  every way: Route {
    if launch.wins(site, way) { way.size >= hops }
  }
}

// The beacon is the second landing of a shortest way home, or the only one.
spec fn Beacon.is_lit_from(self, launch: Launch, site: Face) -> Bool {
  @lit_at < @hop
    and @hop == min(@lit_at + 2, @home_at)
    and takes_at_least(launch, site, @home_at - @lit_at)
    and any way: Route { @lies_on(launch, site, @lit_at, way) }
}

spec fn Beacon.was_lit_in(self, flight: Flight) -> Bool {
  @lit_at <= flight.landings.size and @is_lit_from(flight.launch_after(@lit_at), flight.course.site)
}

// How many hops are made before the beacon that follows these is lit.
spec fn next_lighting(beacons: [Beacon]) -> Int { beacons.last()?.hop else 0 }

spec fn is_decided(launch: Launch, site: Face) -> Bool {
  launch.wins(site, []) or launch.is_lost(site)
}

// From where it was lit, these hops meet the beacon at its hop, and begin a shortest way home.
spec fn Beacon.is_reached_by(self, launch: Launch, site: Face, hops: [Direction]) -> Bool {
  @lit_at + hops.size == @hop
    and @is_met_by(launch.end_of(hops))
    and any way: Route { launch.is_shortest_win(site, way) and hops.is_prefix_of(way) }
}

spec fn Beacon.was_reached_in(self, flight: Flight) -> Bool {
  @lit_at <= @hop <= flight.landings.size
    and @is_reached_by(
      flight.launch_after(@lit_at),
      flight.course.site,
      flight.hops_between(@lit_at, @hop),
    )
}

// Whatever is flown after a beacon is lit, no way gets home sooner than the beacon's own.
proof fn no_way_is_sooner(beacon: Beacon, flight: Flight, made: Int) {
  require beacon.was_lit_in(flight), beacon.lit_at <= made <= flight.landings.size

  spec site = flight.course.site
  claim takes_at_least(flight.launch_after(made), site, beacon.home_at - made)

  prove every way: Route {
    if flight.launch_after(made).wins(site, way) { made + way.size >= beacon.home_at }
  } by {
    ways_home_join(flight, beacon.lit_at, made, way)
  }
}

// So the code can judge a beacon by where the lander is, without looking at how it got there.
proof fn reaching_is_staying_on_time(beacon: Beacon, flight: Flight) {
  require beacon.was_lit_in(flight), beacon.hop <= flight.landings.size

  spec site = flight.course.site
  spec landed = flight.launch_after(beacon.hop)
  claim beacon.was_reached_in(flight)
    == any rest: Route { beacon.lies_on(landed, site, beacon.hop, rest) }

  lit = flight.launch_after(beacon.lit_at)
  hops = flight.hops_between(beacon.lit_at, beacon.hop)
  hops_lead_on(flight, beacon.lit_at, beacon.hop)
  prove every rest: Route {
    if beacon.lies_on(landed, site, beacon.hop, rest) { beacon.was_reached_in(flight) }
  } by {
    ways_home_join(flight, beacon.lit_at, beacon.hop, rest)
    prove lit.is_shortest_win(site, hops + rest) and hops.is_prefix_of(hops + rest)
  }

  prove every way: Route {
    if beacon.is_met_by(landed.start)
        and lit.is_shortest_win(site, way)
        and hops.is_prefix_of(way) {
      beacon.lies_on(landed, site, beacon.hop, way[hops.size..])
    }
  } by {
    ways_home_join(flight, beacon.lit_at, beacon.hop, way[hops.size..])
    prove hops + way[hops.size..] == way
  }
}
