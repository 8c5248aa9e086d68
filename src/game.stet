// Carries out the player's commands. wording.stet puts what came of each into words.
import ./comet { Direction }
import ./command { Command }
import ./flight { Course, Flight }
import ./hint { Hint }
import ./orientation { Side }
import ./puzzle { Number, Puzzle }
import ./search { Route, way_home }

// `puzzle` keeps the comet's own start, and `flight` has the one that's being flown.
// `route_to_match` is a shortest win from the flight's start, while `puzzle.route` is one from the
// comet's own.
pub type Game {
  pub readonly puzzle: Puzzle,
  pub readonly flight: Flight,
  pub readonly route_to_match: Route,
  pub readonly has_beacons: Bool,
}
  claim identical(@flight.course, @puzzle.course.with_side_down(@flight.course.start.side_down()))
  claim is_same_comet(@flight.course, @puzzle.course)
  claim @flight.course.launch().is_shortest_win(@flight.course.site, @route_to_match)

// The courses differ in nothing but how the lander is turned.
spec fn is_same_comet(a: Course, b: Course) -> Bool {
  identical(a.terrain, b.terrain)
    and a.site == b.site
    and a.bounces == b.bounces
    and a.start.spot == b.start.spot
}

spec fn Game.is_at_own_start(self) -> Bool {
  identical(@flight.course, @puzzle.course) and @flight.landings.is_empty()
}

pub fn Game.new(number: Number, has_beacons: Bool = false) -> Game {
  claim result.puzzle.number == number and result.is_at_own_start()
  claim result.has_beacons == has_beacons

  puzzle = Puzzle(number)
  Game { flight: Flight(puzzle.course), route_to_match: puzzle.route, puzzle, has_beacons }
}

// What came of a command.
pub type Outcome =
  | done             // There's nothing to tell but how the game now stands.
  | cut_short(Size)  // The flight ended with that many hops of the line left over.
  | already_over
  | nothing_to_undo
  | refused(Side, winnable: List<Side>)
  | hint(Hint)
  | no_next_comet
  | help
  | quit

pub fn Game.obey(edit self, order: Command) -> Outcome {
  spec before = old self
  spec flown = before.flight.landings
  claim if order is not (:next | :comet(_)) { identical(@puzzle, before.puzzle) }
  claim if order is not (:start(_) | :next | :comet(_)) {
    identical(@flight.course, before.flight.course)
  }

  claim @has_beacons == (before.has_beacons != (order is :beacons))
  claim match order {
    :hops(directions) => has_flown(before.flight, @flight, directions)
    :undo(count) => @flight.landings == flown[..max(flown.size - count, 0)]
    :restart => @flight.landings.is_empty()
    :start(side) => if is_unwinnable(before.puzzle.course.with_side_down(side)) {
      identical(self, before)
    } else {
      @flight.course.start.side_down() == side and @flight.landings.is_empty()
    }
    :beacons => identical(@flight, before.flight)
    :next => if before.puzzle.number == Int.max_value() {
      identical(self, before)
    } else {
      @puzzle.number == before.puzzle.number + 1 and @is_at_own_start()
    }
    :comet(number) => @puzzle.number == number and @is_at_own_start()
    :hint | :look | :help | :quit => identical(self, before)
  }

  match order {
    :hops(directions) => return @hop(directions)
    :undo(count) => if not @flight.undo(count) { return :nothing_to_undo }
    :restart => @flight = Flight(@flight.course)
    :start(side) => if not @start(side) { return :refused(side, winnable_sides(@puzzle.course)) }
    :beacons => @has_beacons = not @has_beacons
    :hint => return :hint(hint.for_flight(copy @flight, @has_beacons))
    :next => {
      number = @puzzle.number.checked_add(1) else return :no_next_comet
      self = Game(number, @has_beacons)
    }
    :comet(number) => self = Game(number, @has_beacons)
    :look => {}
    :help => return :help
    :quit => return :quit
  }

  :done
}

spec fn is_unwinnable(course: Course) -> Bool { course.launch().is_lost(course.site) }

// Returns false, and changes nothing, if no route wins from that start.
fn Game.start(edit self, side: Side) -> Bool {
  flight = Flight(@puzzle.course.with_side_down(side))
  @route_to_match = way_home(flight) else return false
  @flight = flight
  true
}

fn winnable_sides(course: Course) -> List<Side> {
  claim every side: Side {
    result.has(side) == not is_unwinnable(course.with_side_down(side))
  }

  var sides = List<Side>()
  for at, side in Side.all {
    invariant every other: Side {
      sides.has(other) == (Int(other) < at and not is_unwinnable(course.with_side_down(other)))
    }

    if way_home(Flight(course.with_side_down(side))) is not none { sides.push(side) }
  }

  sides
}

// The hops were added in the order given, and only the end of the flight cut them short.
spec fn has_flown(before: Flight, after: Flight, directions: [Direction]) -> Bool {
  made = after.landings.size - before.landings.size
  before.landings.is_prefix_of(after.landings)
    and made <= directions.size
    and (made == directions.size or after.status() != :tumbling)
    and every at in 0..made {
      after.landings[before.landings.size + at].direction == directions[at]
    }
}

fn Game.hop(edit self, directions: [Direction]) -> Outcome {
  claim identical(@puzzle, old @puzzle) and has_flown(old @flight, @flight, directions)
  claim @has_beacons == old @has_beacons

  for made, direction in directions {
    invariant @flight.landings.size == (old @flight).landings.size + made
      and has_flown(old @flight, @flight, directions[..made])

    if not @flight.hop(direction) {
      return if made == 0 { :already_over } else { :cut_short(directions.size - made) }
    }
  }

  :done
}
