// What it means to win, for claims to use. It shares only `Lander.hop` with the code that judges a
// flight and with the search. Keep it apart, so that a slip in either can't change it too.
import ./comet { Direction, Face }
import ./flight { Terrain }
import ./lander { Bounce, Lander }
import ./space { Axis }

// Whether a part that points this way is pressed against the cube that the lander is on.
pub spec fn is_grounded(part: Axis, face: Face) -> Bool {
  face.up.x + part.x == 0 and face.up.y + part.y == 0 and face.up.z + part.z == 0
}

pub spec fn is_home(lander: Lander, site: Face) -> Bool {
  lander.spot.face == site and is_grounded(lander.orientation.legs, site)
}

pub spec fn is_crashed(lander: Lander, terrain: Terrain) -> Bool {
  terrain.sharp.has(lander.spot.face) and is_grounded(lander.orientation.camera, lander.spot.face)
}

// A lander with some bounces ahead of it, at the start of a flight or partway through.
pub spec data Launch { terrain: Terrain, start: Lander, bounces: [Bounce] }

pub spec fn Launch.smoothed(self) -> Launch {
  Launch { ..self, terrain: Terrain { comet: @terrain.comet, sharp: Set() } }
}

// Where a route takes the lander if nothing stops it. Each hop uses the next bounce.
pub spec fn Launch.end_of(self, route: [Direction]) -> Lander {
  last = route.last() else return @start
  bounce = @bounces.get(route.size - 1) else return @start
  @end_of(route[..route.size - 1]).hop(@terrain.comet, last, bounce)
}

pub spec fn Launch.is_over(self, site: Face, route: [Direction]) -> Bool {
  is_home(@end_of(route), site) or is_crashed(@end_of(route), @terrain)
}

// The route has a bounce for each hop, ends at home, and isn't cut short by a crash or a win.
pub spec fn Launch.wins(self, site: Face, route: [Direction]) -> Bool {
  route.size <= @bounces.size
    and is_home(@end_of(route), site)
    and every made in 0..route.size { not @is_over(site, route[..made]) }
}

pub spec fn Launch.is_shortest_win(self, site: Face, route: [Direction]) -> Bool {
  @wins(site, route) and every other: List<Direction> {
    if @wins(site, other) { route.size <= other.size }
  }
}

pub spec fn Launch.is_lost(self, site: Face) -> Bool {
  every route: List<Direction> { not @wins(site, route) }
}

// A route doesn't depend on the bounces that it leaves unused.
pub proof fn spare_bounces_change_nothing(short: Launch, long: Launch) {
  require identical(short.terrain, long.terrain), short.start == long.start
  require short.bounces.is_prefix_of(long.bounces)

  claim every site: Face, route: List<Direction> {
    if route.size <= short.bounces.size { short.wins(site, route) == long.wins(site, route) }
  } by {
    prove every made in 0..=route.size { short.end_of(route[..made]) == long.end_of(route[..made]) }
  }
}

// How things stand once those hops have been made.
pub spec fn Launch.after(self, flown: [Direction]) -> Launch {
  require flown.size <= @bounces.size

  Launch { terrain: @terrain, start: @end_of(flown), bounces: @bounces[flown.size..] }
}

// A route ends in the same place if it's flown in two parts.
pub proof fn ends_in_two_parts(launch: Launch, flown: [Direction], rest: [Direction]) {
  require flown.size + rest.size <= launch.bounces.size

  claim launch.end_of(flown + rest) == launch.after(flown).end_of(rest)

  if not rest.is_empty() { ends_in_two_parts(launch, flown, rest[..rest.size - 1]) }
}

// If the first part doesn't end the flight, the second decides whether the whole route wins.
pub proof fn wins_in_two_parts(launch: Launch, site: Face, flown: [Direction], rest: [Direction]) {
  require flown.size <= launch.bounces.size
  require every made in 0..flown.size { not launch.is_over(site, flown[..made]) }

  claim launch.wins(site, flown + rest) == launch.after(flown).wins(site, rest)

  whole = flown + rest
  if whole.size <= launch.bounces.size {
    prove every made in flown.size..whole.size {
      launch.end_of(whole[..made]) == launch.after(flown).end_of(rest[..made - flown.size])
    }
  }
}
