// The rules of one attempt at a comet: when the lander may hop, and how the attempt ends.
import ./comet { Comet, Direction, Face }
import ./lander { Bounce, Lander }
import ./orientation { Side }
import ./rules { Launch, is_crashed, is_home, wins_in_two_parts }

pub data Terrain { comet: Comet, sharp: Set<Face> }

pub fn Terrain.breaks_camera(self, lander: Lander) -> Bool {
  claim result == is_crashed(lander, self)

  lander.side_down() == :camera and @sharp.has(lander.spot.face)
}

pub type Bounces = List<Bounce> where every i in 1..it.size { it[i] <= it[i - 1] }

pub data Course { terrain: Terrain, start: Lander, site: Face, bounces: Bounces }
  where terrain.comet.is_exposed(start.spot.face) and terrain.comet.has_one_surface()

pub spec fn Course.launch(self) -> Launch {
  Launch { terrain: @terrain, start: @start, bounces: @bounces }
}

pub fn Course.with_side_down(self, side: Side) -> Course {
  claim result.start == @start.tipped_onto(side)

  Course { ..self, start: @start.tipped_onto(side) }
}

pub type Status = tumbling | won | camera_broken | out_of_bounces

// `landings` has the lander as it was after each hop.
pub type Flight { pub readonly course: Course, pub readonly landings: List<Landing> }
  claim @landings.size <= @course.bounces.size
  claim every landing in @landings { @course.terrain.comet.is_exposed(landing.lander.spot.face) }
  claim every made, landing in @landings {
    is_fair_hop(@course, lander_after(@course, @landings, made), @course.bounces[made], landing)
  }

pub data Landing { direction: Direction, lander: Lander }

spec fn lander_after(course: Course, landings: [Landing], made: Int) -> Lander {
  landings.get(made - 1)?.lander else course.start
}

// The flight wasn't over yet, and the lander came down where that bounce takes it.
spec fn is_fair_hop(course: Course, from: Lander, bounce: Bounce, landing: Landing) -> Bool {
  not is_home(from, course.site)
    and not is_crashed(from, course.terrain)
    and from.hop(course.terrain.comet, landing.direction, bounce) returns _
    and from.hop(course.terrain.comet, landing.direction, bounce) == landing.lander
}

pub fn Flight.new(take course: Course) -> Flight { Flight { course, landings: [] } }

pub fn Flight.lander(self) -> Lander {
  claim @course.terrain.comet.is_exposed(result.spot.face)
  claim result == lander_after(@course, @landings, @landings.size)

  @landings.last()?.lander else @course.start
}

pub fn Flight.bounces_left(self) -> [Bounce] { @course.bounces[@landings.size..] }

// How the flight stood after its first `made` hops.
pub spec fn Flight.launch_after(self, made: Int) -> Launch {
  require 0 <= made <= @landings.size

  start = lander_after(@course, @landings, made)
  Launch { terrain: @course.terrain, start, bounces: @course.bounces[made..] }
}

pub spec fn Flight.hops_between(self, from: Int, to: Int) -> [Direction] {
  require 0 <= from <= to <= @landings.size

  @landings[from..to].map(landing => landing.direction)
}

// The rules take a flight's own hops to its own landings.
pub proof fn hops_lead_on(flight: Flight, from: Int, to: Int) {
  require 0 <= from <= to <= flight.landings.size

  spec launch = flight.launch_after(from)
  spec hops = flight.hops_between(from, to)
  claim identical(launch.after(hops), flight.launch_after(to))
  claim every made in 0..hops.size { not launch.is_over(flight.course.site, hops[..made]) }

  decreases to

  if from < to {
    hops_lead_on(flight, from, to - 1)
    earlier = flight.hops_between(from, to - 1)
    prove hops[..hops.size - 1] == earlier
  }
}

// A way home from later in a flight is the rest of a way home from earlier.
pub proof fn ways_home_join(flight: Flight, from: Int, to: Int, rest: [Direction]) {
  require 0 <= from <= to <= flight.landings.size

  spec site = flight.course.site
  claim flight.launch_after(from).wins(site, flight.hops_between(from, to) + rest)
    == flight.launch_after(to).wins(site, rest)

  hops_lead_on(flight, from, to)
  wins_in_two_parts(flight.launch_after(from), site, flight.hops_between(from, to), rest)
}

pub fn Flight.status(self) -> Status {
  claim (result == :won) == is_home(@lander(), @course.site)
  claim (result == :camera_broken) == is_crashed(@lander(), @course.terrain)
  claim if result == :tumbling { @landings.size < @course.bounces.size }
  claim if result == :out_of_bounces { @landings.size == @course.bounces.size }

  lander = @lander()
  if lander.spot.face == @course.site and lander.side_down() == :legs { return :won }
  if @course.terrain.breaks_camera(lander) { return :camera_broken }
  if @bounces_left().is_empty() { :out_of_bounces } else { :tumbling }
}

// Where the next hop would land, or none if the flight is over.
pub fn Flight.forecast(self, direction: Direction) -> Lander? {
  claim (result is not none) == (@status() == :tumbling)
  claim if result is some(landed) {
    landed == @lander().hop(@course.terrain.comet, direction, @course.bounces[@landings.size])
  }

  if @status() != :tumbling { return none }
  @lander().hop(@course.terrain.comet, direction, @bounces_left()[0])
}

// Returns false, and changes nothing, if the flight is over.
pub fn Flight.hop(edit self, direction: Direction) -> Bool {
  claim result == ((old self).status() == :tumbling)
  claim identical(@course, old @course)
  claim @landings == match (old self).forecast(direction) {
    some(lander) => old @landings + [Landing { direction, lander }]
    none => old @landings
  }

  lander = @forecast(direction) else return false
  @landings.push(Landing { direction, lander })
  true
}

pub type HopCount = Int where it >= 1

// Takes back that many hops, or all if there are fewer. Returns false if there were none.
pub fn Flight.undo(edit self, count: HopCount = 1) -> Bool {
  claim result == (old @landings.size > 0)
  claim identical(@course, old @course)
  claim @landings == (old @landings)[..max(old @landings.size - count, 0)]

  if @landings.is_empty() { return false }
  @landings.truncate(max(@landings.size - count, 0))
  true
}

// The flight as it stood after its first `made` hops.
pub fn Flight.rewound_to(self, made: Size) -> Flight {
  require made <= @landings.size
  claim identical(result.course, @course) and result.landings == @landings[..made]

  Flight { course: @course, landings: copy @landings[..made] }
}

// Flies the route by the same rules as a player would.
pub fn Course.is_won_by(self, route: [Direction]) -> Bool {
  claim result == @launch().wins(@site, route)

  var flight = Flight(self)
  for made, direction in route {
    invariant identical(flight.course, self) and flight.landings.size == made
    invariant flight.lander() == @launch().end_of(route[..made])
    invariant every i in 0..made { not @launch().is_over(@site, route[..i]) }

    if not flight.hop(direction) { return false }
  }

  flight.status() == :won
}
