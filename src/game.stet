// Carries out the player's commands, and says what came of each.
import ./beacon
import ./comet { Direction }
import ./command { Command }
import ./flight { Course, Flight }
import ./hint
import ./marks
import ./orientation { Side }
import ./puzzle { Number, Puzzle }
import ./screen
import ./search { Route, way_home }

pub const welcome = """
  LAND ON YOUR FEET
  Your anchors have failed, and you're tumbling over a comet. Reach the sunny
  site (*) with your LEGS down, and keep your CAMERA off the sharp ground (^).
  """

const help = """
  Choose a direction for each hop. The bounces get shorter, and then run out.
  You win as soon as a hop lands on the sunny site (*) with your LEGS down.
  You lose if one lands on sharp ground (^) with your CAMERA down.

  The lander tips forward at each square that it crosses:
    onto flat ground    the side that was leading comes down
    over a ledge | ---  the ground tips with it, so the same side stays down
    onto a wall  # ###  the side that was on top comes down

  North travels with you, so going around a corner turns your compass too.
  The nearby surface is peeled off and laid flat, with gaps where it tears at
  a corner. Brackets [ ] show where the next hop can land.
  On the map, a hop runs across each face to its opposite edge. If it leaves
  one picture, it enters the other at the mirror image of that place.

  Beacons are goals on a shortest way home, two hops off at most. Each asks
  you to land a certain hop on its face (B) with a certain side down, turned
  so that you can go on that way. Reach them all to win in the fewest hops.

    n e s w    hop that way, or make several hops, as in: n n e
    start      fly this comet again with another side down, as in: start camera
               (a side is refused if no route wins with it down)
    undo (u)   take back a hop         restart (r)  take back all of them
    undo 2     take back two hops      beacons (b)  turn beacons on or off
    next       go to the next comet    comet 7      go to any comet
    hint (h)   get a step closer       look         draw everything again
    help (?)   read this again         quit (q)     stop playing
  """

// `puzzle` keeps the comet's own start, and `flight` has the one that's being flown. `route` is a
// shortest way to win from the flight's.
pub type Game { puzzle: Puzzle, flight: Flight, route: Route, has_beacons: Bool }
  claim identical(@flight.course, @puzzle.course.with_side_down(@flight.course.start.side_down()))
  claim is_same_comet(@flight.course, @puzzle.course)
  claim @flight.course.launch().is_shortest_win(@flight.course.site, @route)

// The courses differ in nothing but how the lander is turned.
spec fn is_same_comet(a: Course, b: Course) -> Bool {
  identical(a.terrain, b.terrain)
    and a.site == b.site
    and a.bounces == b.bounces
    and a.start.spot == b.start.spot
}

spec fn Game.is_at_own_start(self) -> Bool {
  identical(@flight.course, @puzzle.course) and @flight.landings.is_empty()
}

pub fn Game.new(number: Number, has_beacons: Bool = false) -> Game {
  claim result.puzzle.number == number and result.is_at_own_start()
  claim result.has_beacons == has_beacons

  puzzle = Puzzle(number)
  Game { flight: Flight(puzzle.course), route: puzzle.route, puzzle, has_beacons }
}

// Returns what to print.
pub fn Game.obey(edit self, order: Command) -> Text {
  spec before = old self
  spec flown = before.flight.landings
  claim if order is not (:next | :comet(_)) { identical(@puzzle, before.puzzle) }
  claim if order is not (:start(_) | :next | :comet(_)) {
    identical(@flight.course, before.flight.course)
  }

  claim @has_beacons == (before.has_beacons != (order is :beacons))
  claim match order {
    :hops(directions) => has_flown(before.flight, @flight, directions)
    :undo(count) => @flight.landings == flown[..max(flown.size - count, 0)]
    :restart => @flight.landings.is_empty()
    :start(side) => if is_unwinnable(before.puzzle.course.with_side_down(side)) {
      identical(self, before)
    } else {
      @flight.course.start.side_down() == side and @flight.landings.is_empty()
    }
    :beacons => identical(@flight, before.flight)
    :next => if before.puzzle.number == Int.max_value() {
      identical(self, before)
    } else {
      @puzzle.number == before.puzzle.number + 1 and @is_at_own_start()
    }
    :comet(number) => @puzzle.number == number and @is_at_own_start()
    :hint | :look | :help | :quit => identical(self, before)
  }

  match order {
    :hops(directions) => return @hop(directions)
    :undo(count) => if not @flight.undo(count) { return "There's no hop to take back." }
    :restart => @flight = Flight(@flight.course)
    :start(side) => if not @start(side) { return refusal(@puzzle.course, side) }
    :beacons => @has_beacons = not @has_beacons
    :hint => return advice(hint.for_flight(copy @flight, @has_beacons))
    :next => {
      number = @puzzle.number.checked_add(1) else return "This is the last comet."
      self = Game(number, @has_beacons)
    }
    :comet(number) => self = Game(number, @has_beacons)
    :look => {}
    :help => return help
    :quit => return "Goodbye."
  }

  @view()
}

spec fn is_unwinnable(course: Course) -> Bool { course.launch().is_lost(course.site) }

// Returns false, and changes nothing, if no route wins from that start.
fn Game.start(edit self, side: Side) -> Bool {
  flight = Flight(@puzzle.course.with_side_down(side))
  @route = way_home(flight) else return false
  @flight = flight
  true
}

fn winnable_sides(course: Course) -> List<Side> {
  claim every side: Side {
    result.has(side) == not is_unwinnable(course.with_side_down(side))
  }

  var sides = List<Side>()
  for at, side in Side.all {
    invariant every other: Side {
      sides.has(other) == (Int(other) < at and not is_unwinnable(course.with_side_down(other)))
    }

    if way_home(Flight(course.with_side_down(side))) is not none { sides.push(side) }
  }

  sides
}

fn refusal(course: Course, refused: Side) -> Text {
  names = winnable_sides(course).sorted_by(side => side.name).map(side => screen.side_name(side))
  """
    This comet can't be won with {screen.side_name(refused)} down at the start.
    Sides that can win: {names.join(", ")}.
    """
}

// The hops were added in the order given, and only the end of the flight cut them short.
spec fn has_flown(before: Flight, after: Flight, directions: [Direction]) -> Bool {
  made = after.landings.size - before.landings.size
  before.landings.is_prefix_of(after.landings)
    and made <= directions.size
    and (made == directions.size or after.status() != :tumbling)
    and every at in 0..made {
      after.landings[before.landings.size + at].direction == directions[at]
    }
}

fn Game.hop(edit self, directions: [Direction]) -> Text {
  claim identical(@puzzle, old @puzzle) and has_flown(old @flight, @flight, directions)
  claim @has_beacons == old @has_beacons

  for made, direction in directions {
    invariant @flight.landings.size == (old @flight).landings.size + made
      and has_flown(old @flight, @flight, directions[..made])

    if @flight.hop(direction) { continue }
    if made == 0 { return "This flight is over. Type undo, restart or next." }

    left_over = (directions.size - made).with_noun("hop", "hops")
    return "{@view()}\n(The flight ended with {left_over} of that line left over.)"
  }

  @view()
}

fn advice(tip: hint.Hint) -> Text {
  if tip.route.is_empty() { return "You've landed already. Type next for another comet." }

  plan = "hop {tip.route[0].name}. You can be home in {tip.route.size.with_noun("hop", "hops")}."
  if tip.undos == 0 { return "Mission control says: {plan}" }

  undos = tip.undos.with_noun("hop", "hops")
  "Mission control sees no way home from here.\nUndo {undos}, and then {plan}"
}

fn Game.title(self) -> Text {
  side = @flight.course.start.side_down()
  is_own_start = side == @puzzle.course.start.side_down()
  choice = if is_own_start { "" } else { ", {screen.side_name(side)} down" }
  fewest = @route.size.with_noun("hop", "hops")
  "=== COMET {@puzzle.number}{choice}: it can be done in {fewest} ".pad_end(76, '=')
}

pub fn Game.view(self) -> Text {
  var lines: List<Text> = ["", @title()]
  shows_beacons = @has_beacons and @flight.status() == :tumbling
  lines.append(screen.draw(@flight, if shows_beacons { beacon.current(@flight) } else { none }))
  lines.push("")

  flown = @flight.landings.map(landing => marks.letter(landing.direction))
  if not flown.is_empty() { lines.push("Your hops: {flown.join(" ")}") }

  if shows_beacons { lines.append(beacon_lines(@flight)) }
  lines.push(@prompt())
  lines.join("\n")
}

fn beacon_lines(flight: Flight) -> List<Text> {
  trail = beacon.trail(flight)
  verdicts = trail.filter_map(lit => lit.verdict(flight)).map(verdict => "{announcement(verdict)}")
  latest = trail.last() else panic("every comet has a way home from its start")
  if not latest.is_current(flight) {
    undos = flight.landings.size - latest.lit_at
    return verdicts + ["NO BEACON: there's no way home from here. Type undo {undos}."]
  }

  verdicts + ["BEACON: {screen.goal(flight, latest)}."]
}

table announcement(verdict: beacon.Verdict) -> Str {
  :reached      => "Beacon reached!"
  :missed       => "Beacon missed."
  :turned_wrong => "Beacon missed: right place, but turned the wrong way."
}

fn Game.prompt(self) -> Text {
  match @flight.status() {
    :tumbling => "Which way? (n, e, s, w, undo, beacons, hint, help or quit)"
    :won => {
      is_shortest = @flight.landings.size == @route.size
      praise = if is_shortest { "No route is shorter!" } else { "There's a shorter route, too." }
      "TOUCHDOWN! You're on your feet in the sunshine.\n{praise} Type next for another comet."
    }
    :camera_broken => "CRUNCH! The camera broke on sharp ground.\nType undo, restart or hint."
    :out_of_bounces => {
      is_in_sun = @flight.lander().spot.face == @flight.course.site
      place = if is_in_sun { "in the sun, but not on your legs" } else { "in the shade" }
      "OUT OF BOUNCES. You've come to rest {place}.\nType undo, restart or hint."
    }
  }
}
