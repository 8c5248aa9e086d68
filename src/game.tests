// These tests give a game commands, and read its replies as a player would.
import ./samples { shortest_ways }
import ./wording

fn Game.answer(edit self, order: Command) -> Text {
  outcome = @obey(order)
  wording.reply(self, outcome).text
}

test "no commands crash the game or overflow 80 columns" (
  orders: List<Command>,
  has_beacons: Bool,
) {
  var game = Game(1, has_beacons)
  for order in orders.first_items(12) {
    expect game.answer(order).lines().all(line => line.size < 80)
  }
}

test "an ending after several hops fits in 80 columns" {
  var game = Game(2)
  expect game.answer(:hops([:east, :east, :east, :west])).lines().all(line => line.size < 80)
}

// Plays on in every way, and checks how each reply ends. `fewest` is the comet's shortest route.
fn check_every_ending(game: Game, fewest: Int) {
  for direction in Direction.all {
    var next = copy game
    reply = next.answer(:hops([direction]))
    status = next.flight.status()
    hops = next.flight.landings.size
    is_in_sun = next.flight.lander().spot.face == next.puzzle.course.site
    expect reply.contains("it can be done in {fewest} hops")
    letters = next.flight.landings.map(hop => hop.direction.name.first_bytes(1).upper_ascii())
    expect reply.contains("\nYour hops: {letters.join(" ")}\n")
    expect reply.contains("Which way?") == (status == :tumbling)
    expect reply.contains("TOUCHDOWN!") == (status == :won)
    expect reply.contains("No route is shorter!") == (status == :won and hops == fewest)
    expect reply.contains("There's a shorter route") == (status == :won and hops > fewest)
    expect reply.contains("CRUNCH!") == (status == :camera_broken)
    expect reply.contains("rest in the sun") == (status == :out_of_bounces and is_in_sun)
    expect reply.contains("rest in the shade") == (status == :out_of_bounces and not is_in_sun)
    if status == :tumbling { check_every_ending(next, fewest) }
  }
}

test "every flight on the first two comets is told how it stands" {
  (number, fewest) = each((1, 2), (2, 3))
  check_every_ending(Game(number), fewest)
}

test "a comet's route wins in the hops that its title says, and hops after that are counted" {
  var game = Game(each(1..=12))
  route = copy game.puzzle.route
  reply = game.answer(:hops(route + [:north, :north, :east]))
  expect reply.contains("it can be done in {game.flight.landings.size} hops")
  expect reply.contains("No route is shorter!")
  expect reply.ends_with("(The flight ended with 3 hops of that line left over.)")
}

// Plays on in every way, in one game with beacons and one without.
fn check_same_flights(lit: Game, unlit: Game) {
  for direction in Direction.all {
    var on = copy lit, off = copy unlit
    (shown, plain) = (on.answer(:hops([direction])), off.answer(:hops([direction])))
    expect on.flight == off.flight
    expect shown.lines().all(line => line.size < 80)
    expect (shown == plain) == (on.flight.status() != :tumbling)
    if on.flight.status() == :tumbling { check_same_flights(on, off) }
  }
}

test "beacons change no flight, and show only until it ends" {
  number = each(1..=3)
  check_same_flights(Game(number, has_beacons: true), Game(number))
}

// Chooses a side, and compares what comes of it with playing every route from there.
fn check_start(edit game: Game, side: Side) {
  before = copy game
  own = before.puzzle.course
  tipped = Flight(Course { ..own, start: own.start.tipped_onto(side) })
  reply = game.answer(:start(side))
  expect reply.lines().all(line => line.size < 80)

  ways = shortest_ways(tipped)
  way = ways.last() else {
    expect reply.contains("can't be won") and game == before
    return
  }

  expect game.flight == tipped
  expect reply.contains("it can be done in {way.size} hop")
  expect reply.lower_ascii().contains(", {side.name} down:") == (side != own.start.side_down())
  expect game.answer(:hint).contains("hop {ways[0][0].name}. You can be home in {way.size} hop")
  expect game.answer(:hops(way)).contains("No route is shorter!")
}

test "each side gives the fewest hops in its title, or is refused if no route wins" {
  var game = Game(each(1, 2, 3, 4, 5, 6, 35, 38, Int.max_value()), has_beacons: true)
  for side in Side.all { check_start(edit game, side) }
}

test "a side on any comet agrees with playing every route" (
  number: Number,
  side: Side,
  has_beacons: Bool,
) {
  var game = Game(number, has_beacons)
  check_start(edit game, side)
}

test "every flight from a chosen start is told how it stands, with no bounce to spare or three" {
  (number, side, fewest) = each((1, Side.camera, 3), (5, Side.drill, 2))
  var game = Game(number)
  expect game.start(side)
  check_every_ending(game, fewest)
}

test "each example in help is carried out whole in a new game" {
  examples =
    wording.reply(Game(1), :help).text.lines().filter_map(line => line.cut_text("as in: ").1)
  expect not examples.is_empty()

  for example in examples {
    var game = Game(1)
    order = command.parse(example) else panic("help's example isn't a command: {example}")
    reply = game.answer(order)
    expect reply == wording.view(game).text
  }
}

const listed_sides: List<(Side, Text)> = [
  (:anchor, "anchor"),
  (:antenna, "antenna"),
  (:battery, "battery"),
  (:camera, "CAMERA"),
  (:drill, "drill"),
  (:legs, "LEGS"),
]

// Tries each side from where the game stands, and holds each refusal to what the others did.
fn check_refusals(game: Game) {
  var accepted = List<Text>(), refusals = Map<Text, Text>()
  for (side, name) in listed_sides {
    var tried = copy game
    reply = tried.answer(:start(side))
    if reply.contains("{name} down at the start") {
      expect tried == game
      refusals[name] = reply
    } else {
      expect tried.flight.lander().side_down() == side and tried.flight.landings.is_empty()
      accepted.push(name)
    }
  }

  for name, reply in refusals {
    expect reply == """
      This comet can't be won with {name} down at the start.
      Sides that can win: {accepted.join(", ")}.
      """
  }
}

// Each of these comets refuses some sides, which few later ones do.
type EarlyNumber = Int where 1 <= it <= 6

test "whatever has been played, a refusal names just the sides that start accepts" (
  number: EarlyNumber,
  orders: List<Command>,
  has_beacons: Bool,
) {
  var game = Game(number, has_beacons)
  check_refusals(game)
  for order in orders.first_items(6) {
    _ = game.answer(order)
    check_refusals(game)
  }
}
