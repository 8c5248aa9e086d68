// What the search knows at each depth, and why that's enough.
part of search

// The route has that many hops, and none of them breaks the camera.
spec fn survives(launch: Launch, route: [Direction], hops: Int) -> Bool {
  route.size == hops and hops <= launch.bounces.size and every made in 1..=route.size {
    not is_crashed(launch.end_of(route[..made]), launch.terrain)
  }
}

spec fn lands_softly(launch: Launch, route: [Direction], face: Face) -> Bool {
  not route.is_empty()
    and survives(launch, route, route.size)
    and is_home(launch.end_of(route), face)
}

// Each lander is stored with a route of that many hops that really brings it there.
spec fn are_reached(launch: Launch, reached: Map<Lander, Route>, hops: Int) -> Bool {
  every lander, route in reached {
    survives(launch, route, hops) and launch.end_of(route) == lander
  }
}

spec fn misses_no_lander(launch: Launch, reached: Map<Lander, Route>, hops: Int) -> Bool {
  every route: Route {
    if survives(launch, route, hops) { reached.has(launch.end_of(route)) }
  }
}

// A route has been found to each face that one of these landers stands on with its legs down.
spec fn are_recorded(reached: Map<Lander, Route>, found: Map<Face, Route>) -> Bool {
  every lander, _ in reached {
    if is_home(lander, lander.spot.face) { found.has(lander.spot.face) }
  }
}

// Each route that's been found is a soft landing, of at most that many hops.
spec fn are_soft(launch: Launch, found: Map<Face, Route>, hops: Int) -> Bool {
  every face, route in found { route.size <= hops and lands_softly(launch, route, face) }
}

// No soft landing of at most that many hops has been missed, or beats the one that was found.
spec fn are_shortest(launch: Launch, found: Map<Face, Route>, hops: Int) -> Bool {
  every face: Face, other: Route {
    if other.size <= hops and lands_softly(launch, other, face) {
      found.get(face) is some(route) and route.size <= other.size
    }
  }
}

proof fn shortest_soft_landings_win(launch: Launch, found: Map<Face, Route>) {
  require are_soft(launch, found, launch.bounces.size),
    are_shortest(launch, found, launch.bounces.size)

  claim every site, route in found { launch.is_over(site, []) or launch.wins(site, route) }
  claim every site: Face, other: Route {
    if not other.is_empty() and launch.wins(site, other) { lands_softly(launch, other, site) }
  }
}
