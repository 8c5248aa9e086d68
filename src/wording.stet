// Puts the game into words: each reply, and the lines above and below the screen's panels.
import ./beacon { Beacon, Progress, Verdict }
import ./flight { Flight }
import ./game { Game, Outcome }
import ./hint { Hint }
import ./marks
import ./orientation { Side }
import ./paint { Styled, unmarked }
import ./screen { side_name }

pub const welcome = """
  LAND ON YOUR FEET
  Your anchors have failed, and you're tumbling over a comet. Reach the sunny
  site (*) with your LEGS down, and keep your CAMERA off the sharp ground (^).
  """

const help = """
  Choose a direction for each hop. The bounces get shorter, and then run out.
  You win as soon as a hop lands on the sunny site (*) with your LEGS down.
  You lose if one lands on sharp ground (^) with your CAMERA down.

  The lander tips forward at each square that it crosses:
    onto flat ground    the side that was leading comes down
    over a ledge | ---  the ground tips with it, so the same side stays down
    onto a wall  # ###  the side that was on top comes down

  North travels with you, so going around a corner turns your compass too.
  The nearby surface is peeled off and laid flat, with gaps where it tears at
  a corner. Brackets [ ] show where the next hop can land.
  On the map, a hop runs across each face to its opposite edge. If it leaves
  one picture, it enters the other at the mirror image of that place.

  Beacons are goals on a shortest way home, two hops off at most. Each asks
  you to land a certain hop on its face (B) with a certain side down, turned
  so that you can go on that way. Reach them all to win in the fewest hops.

    n e s w    hop that way, or make several hops, as in: n n e
    start      fly this comet again with another side down, as in: start camera
               (a side is refused if no route wins with it down)
    undo (u)   take back a hop         restart (r)  take back all of them
    undo 2     take back two hops      beacons (b)  turn beacons on or off
    next       go to the next comet    comet 7      go to any comet
    hint (h)   get a step closer       look         draw everything again
    help (?)   read this again         quit (q)     stop playing
  """

pub const not_a_command = "That isn't a command. Type n, e, s or w to hop, or help for the rest."

// `game` is as the command left it.
pub fn reply(game: Game, outcome: Outcome) -> Styled {
  match outcome {
    :done => view(game)
    :cut_short(hops) => {
      note = "\n(The flight ended with {count_hops(hops)} of that line left over.)"
      paint.join([view(game), unmarked(note)])
    }
    :already_over => unmarked("This flight is over. Type undo, restart or next.")
    :nothing_to_undo => unmarked("There's no hop to take back.")
    :refused(side, winnable) => unmarked(refusal(side, winnable))
    :hint(tip) => unmarked(advice(tip))
    :no_next_comet => unmarked("This is the last comet.")
    :help => unmarked(help)
    :quit => unmarked("Goodbye.")
  }
}

fn count_hops(hops: Int) -> Text { hops.with_noun("hop", "hops") }

fn refusal(refused: Side, winnable: [Side]) -> Text {
  names = winnable.sorted_by(side => side.name).map(side => side_name(side))
  """
    This comet can't be won with {side_name(refused)} down at the start.
    Sides that can win: {names.join(", ")}.
    """
}

fn advice(tip: Hint) -> Text {
  if tip.route.is_empty() { return "You've landed already. Type next for another comet." }

  plan = "hop {tip.route[0].name}. You can be home in {count_hops(tip.route.size)}."
  if tip.undos == 0 { return "Mission control says: {plan}" }

  "Mission control sees no way home from here.\nUndo {count_hops(tip.undos)}, and then {plan}"
}

// The whole screen, from the title to the prompt.
pub fn view(game: Game) -> Styled {
  flight = game.flight
  shows_beacons = game.has_beacons and flight.status() == :tumbling
  beacons = if shows_beacons { beacon.progress(flight) } else { none }

  var below = List<Text>()
  flown = flight.landings.map(landing => marks.letter(landing.direction))
  if not flown.is_empty() { below.push("Your hops: {flown.join(" ")}") }
  if beacons is some(progress) { below.append(beacon_lines(flight, progress)) }
  below.push(prompt(game))

  panels = screen.draw(flight, beacons?.current).styled()
  paint.join([unmarked("\n{title(game)}\n"), panels, unmarked("\n\n{below.join("\n")}")])
}

fn title(game: Game) -> Text {
  side = game.flight.course.start.side_down()
  is_own_start = side == game.puzzle.course.start.side_down()
  choice = if is_own_start { "" } else { ", {side_name(side)} down" }
  fewest = count_hops(game.route_to_match.size)
  "=== COMET {game.puzzle.number}{choice}: it can be done in {fewest} ".pad_end(76, '=')
}

fn beacon_lines(flight: Flight, progress: Progress) -> List<Text> {
  next = match progress.current {
    some(lit) => goal(flight, lit)
    none => "NO BEACON: there's no way home from here. Type undo {progress.hops_since_lit}."
  }

  if progress.verdict is some(verdict) { [announcement(verdict), next] } else { [next] }
}

table announcement(verdict: Verdict) -> Str {
  :reached      => "Beacon reached!"
  :missed       => "Beacon missed."
  :turned_wrong => "Beacon missed: right place, but turned the wrong way."
}

fn goal(flight: Flight, lit: Beacon) -> Text {
  place = match marks.place_of(flight, lit) {
    :site => "the sunny site"
    :here => "this face"
    :marked => "B"
  }

  "BEACON: land hop {lit.hop} on {place} with {side_name(lit.side)} down."
}

fn prompt(game: Game) -> Text {
  flight = game.flight
  match flight.status() {
    :tumbling => "Which way? (n, e, s, w, undo, beacons, hint, help or quit)"
    :won => {
      is_shortest = flight.landings.size == game.route_to_match.size
      praise = if is_shortest { "No route is shorter!" } else { "There's a shorter route, too." }
      "TOUCHDOWN! You're on your feet in the sunshine.\n{praise} Type next for another comet."
    }
    :camera_broken => "CRUNCH! The camera broke on sharp ground.\nType undo, restart or hint."
    :out_of_bounces => {
      is_in_sun = flight.lander().spot.face == flight.course.site
      place = if is_in_sun { "in the sun, but not on your legs" } else { "in the shade" }
      "OUT OF BOUNCES. You've come to rest {place}.\nType undo, restart or hint."
    }
  }
}
