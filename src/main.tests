// These tests run the real main on a simulated machine.
import server/scenarios { CommandResult, run_command, start_command }
import ./orientation { Side }
import ./screen { panel_column }

fn with_game(scene: fn()) { scenarios.run(main, autostart: false, scene) }

// Everything that a game prints, when it ends well.
fn played(arguments: Str, input: Str) -> Text {
  run = run_command(arguments, input: input)
  expect run.exit_code == 0 and run.stderr == ""
  run.stdout
}

// What a game prints in answer to the last of these lines.
fn last_reply(arguments: Str, lines: [Str]) -> Text {
  before = played(arguments, lines[..lines.size - 1].join("\n"))
  "{played(arguments, lines.join("\n"))[before.size..]}"
}

// Everything that a game prints on a terminal, when it's given these lines and then quit.
fn played_on_terminal(arguments: Str, input: Str) -> Text {
  process = start_command(arguments, has_terminal: true)
  process.type_text("{input}quit\n")
  expect process.wait_for_exit(1m) == 0
  process.terminal_output().utf8_lossy()
}

// What's printed for a comet before any hop, with beacons off.
fn first_screen(comet: puzzle.Number) -> Text { wording.view(Game(comet)).text + "\n" }

test "the first comet can be won, and leads to the second" with scenarios {
  with_game(() => {
    printed = played("", "e\nw\nnext\n")
    expect printed.starts_with("LAND ON YOUR FEET\n")
    expect printed.contains(
      "Your hops: E W\nTOUCHDOWN! You're on your feet in the sunshine.\nNo route is"
    )
    expect printed.contains("=== COMET 2: it can be done in 3 hops")
  })
}

test "each way to lose is explained" with scenarios {
  with_game(() => {
    expect played("", "w\nn\n").ends_with("""
      CRUNCH! The camera broke on sharp ground.
      Type undo, restart or hint.
      This flight is over. Type undo, restart or next.

      """)
    expect played("", "s n n n").ends_with("""
      OUT OF BOUNCES. You've come to rest in the shade.
      Type undo, restart or hint.
      (The flight ended with 1 hop of that line left over.)

      """)
  })
}

test "undo, restart and a mistyped line all leave the first screen" with scenarios {
  with_game(() => {
    for input in ["w\nundo\n", "s n\nrestart\n", "n oops\nlook\n", "comet 3\ncomet 1\n"] {
      expect played("", input).ends_with(first_screen(1))
    }

    expect played("", "undo\n").ends_with("There's no hop to take back.\n")
  })
}

test "undo takes back several hops, or all if there are fewer" with scenarios {
  with_game(() => {
    expect last_reply("--comet 10", ["n w n", "u 2"]) == last_reply("--comet 10", ["n"])
    expect last_reply("--comet 10", ["n", "undo 0"]).starts_with("That isn't a command.")
    expect last_reply("--comet 10", ["n", "undo 0", "look"]) == last_reply("--comet 10", ["n"])
    expect last_reply("--comet 10", ["n w n", "u 2", "undo 9"]) == first_screen(10)
    expect last_reply("--comet 10", ["n", "undo 9", "undo 2"]) == "There's no hop to take back.\n"
    expect last_reply("", ["e w", "undo 2"]) == first_screen(1)
  })
}

test "a line may end in a carriage return and a newline, or in neither" with scenarios {
  with_game(() => {
    expect played("", "e\r\nw").ends_with("No route is shorter! Type next for another comet.\n")
  })
}

test "quit ignores the lines after it" with scenarios {
  with_game(() => {
    expect played("", "help\nquit\nn\n").ends_with("stop playing\nGoodbye.\n")
  })
}

test "any comet can be chosen, from the first to the last" with scenarios {
  with_game(() => {
    expect played("--comet 7", "").contains("=== COMET 7:")
    expect played("--comet {Int.max_value()}", "next\n").ends_with("This is the last comet.\n")
    expect run_command("--comet 0").exit_code == 2
  })
}

test "a hint gives the next hop, or says how far to go back" with scenarios {
  with_game(() => {
    expect played("", "hint\n").ends_with("says: hop east. You can be home in 2 hops.\n")
    expect played("", "w\nhint\n").contains("Undo 1 hop, and then hop east.")
    expect played("", "e n n\nhint\n").ends_with(
      "no way home from here.\nUndo 2 hops, and then hop west. You can be home in 1 hop.\n"
    )
    expect played("", "e w\nhint\n").contains("You've landed already.")
  })
}

test "a terminal gets color, and a pipe doesn't" with scenarios {
  with_game(() => {
    expect not played("", "").contains("\u{1b}")
    expect played_on_terminal("", "").contains(paint.in_color(unmarked("@")))
  })
}

test "on a terminal, each mark and each of the map's lines has its color" with scenarios {
  (mark, style) = each(
    ("*", "1;33"),  // bold yellow
    ("^", "31"),    // red
    ("@", "1;36"),  // bold cyan
    ("/", "2"),     // faint
    (`\`, "2"),
    ("_", "2"),
  )
  with_game(() => {
    count = played("", "").count(mark)
    expect count > 0
    expect played_on_terminal("", "").count("\u{1b}[{style}m{mark}\u{1b}[0m") == count
  })
}

test "NO_COLOR leaves a terminal without color" with scenarios {
  with_game(() => {
    printed = played_on_terminal("NO_COLOR=1", "")
    expect printed.contains("@ you")
    expect not printed.contains("\u{1b}")
  })
}

test "the short commands do what the long ones do" with scenarios {
  with_game(() => {
    expect played("", "s n\nu\nh\n?\nr\n\nq\nn\n")
      == played("", "south north\nundo\nhint\nhelp\nrestart\nlook\nquit\n")
  })
}

test "a win by a longer route, and the site without the legs, are told apart" with scenarios {
  with_game(() => {
    expect played("", "n e s\n").contains("There's a shorter route, too.")
    expect played("", "s e e\n").contains("come to rest in the sun, but not on your legs.")
  })
}

const prompt = "Which way? (n, e, s, w, undo, beacons, hint, help or quit)"

// The lines between the list of hops and the prompt, in a game that starts with beacons on.
fn beacon_lines(comet: Int, input: [Str]) -> List<Text> {
  reply = last_reply("--comet {comet} --beacons", input)
  lines = reply.lines()
  expect lines.last() == prompt

  above = lines.find_last_where(line => line == "" or line.starts_with("Your hops:"))
    else panic("a blank line follows the panels")
  lines[above + 1..lines.size - 1].map(line => "{line}")
}

fn no_beacon(undos: Int) -> Text {
  "NO BEACON: there's no way home from here. Type undo {undos}."
}

test "beacons lead home on comet 10, by either of two ways" with scenarios {
  with_game(() => {
    for input in ["look", "n"] {
      expect beacon_lines(10, [input]) == ["BEACON: land hop 2 on B with antenna down."]
    }

    expect beacon_lines(10, ["n", "w"])
      == ["Beacon reached!", "BEACON: land hop 4 on B with battery down."]
    for input in ["n w n e", "n w s e"] {
      expect beacon_lines(10, [input])
        == ["Beacon reached!", "BEACON: land hop 6 on the sunny site with LEGS down."]
    }

    expect last_reply("--comet 10 --beacons", ["n w n e w n"])
      == last_reply("--comet 10", ["n w n e w n"])
  })
}

test "with no way home, the game counts the hops back to the last beacon's lighting"
    with scenarios {
  with_game(() => {
    expect beacon_lines(10, ["n e"]) == ["Beacon missed.", no_beacon(2)]
    expect beacon_lines(10, ["n e", "n"]) == [no_beacon(3)]
    expect last_reply("--comet 10 --beacons", ["n e n", "undo 3"])
      == last_reply("--comet 10 --beacons", ["look"])
  })
}

test "a beacon stays lit until its hop, even if there's no way home" with scenarios {
  with_game(() => {
    expect beacon_lines(3, ["n"]) == ["BEACON: land hop 2 on B with anchor down."]
    expect last_reply("--comet 3 --beacons", ["n", "hint"]) == """
      Mission control sees no way home from here.
      Undo 1 hop, and then hop west. You can be home in 3 hops.

      """
  })
}

test "beacons can be turned on and off in the middle of a flight" with scenarios {
  with_game(() => {
    expect beacon_lines(10, ["e s"])
      == ["Beacon missed.", "BEACON: land hop 4 on B with antenna down."]
    expect last_reply("--comet 10", ["e s", "b"]) == last_reply("--comet 10 --beacons", ["e s"])
    expect last_reply("--comet 10", ["e s", "beacons", "b"]) == last_reply("--comet 10", ["e s"])
  })
}

test "the right face and side miss a beacon if the lander is turned the wrong way" with scenarios {
  with_game(() => {
    expect beacon_lines(3, ["w w"])
      == ["Beacon missed: right place, but turned the wrong way.", no_beacon(2)]
    expect beacon_lines(3, ["w w", "undo", "s"])
      == ["Beacon reached!", "BEACON: land hop 3 on the sunny site with LEGS down."]
  })
}

test "beacons stay on for other comets, and may be on this face or the site" with scenarios {
  with_game(() => {
    expect beacon_lines(10, ["next"]) == ["BEACON: land hop 2 on this face with battery down."]
    expect beacon_lines(10, ["next", "s"]) == ["BEACON: land hop 2 on B with battery down."]
    expect beacon_lines(10, ["next", "comet 69"])
      == ["BEACON: land hop 2 on the sunny site with battery down."]
    expect beacon_lines(10, ["n w", "restart"]) == beacon_lines(10, ["look"])
  })
}

test "after a miss, the next beacon can use the spare bounce" with scenarios {
  with_game(() => {
    expect beacon_lines(2, ["e s s"])
      == ["Beacon missed.", "BEACON: land hop 4 on the sunny site with LEGS down."]
    expect last_reply("--comet 2 --beacons", ["e s s", "e"]).contains("There's a shorter route")
  })
}

// The letters of the forecasts that end that way.
fn forecasts_ending(reply: Str, ending: Str) -> Text {
  forecasts = reply.lines().filter(line => line.ends_with(ending))
  forecasts.map(line => line[panel_column..].trim_start().first_bytes(1)).join("")
}

test "the beacon is marked on the map, nearby and in the forecast" with scenarios {
  with_game(() => {
    first = last_reply("--comet 10 --beacons", ["look"])
    expect first.count("B^") == 1 and first.contains(`/___/        \/B^\/`)

    second = last_reply("--comet 10 --beacons", ["n"])
    expect second.contains("\n [B]| .   .   @^")
    expect forecasts_ending(second, " - beacon!") == "W"
  })
}

test "a forecast promises no beacon to a lander that's turned wrong, or home" with scenarios {
  with_game(() => {
    turning = last_reply("--comet 3 --beacons", ["w"])
    expect turning.count("[B]") == 2 and turning.contains("W  anchor down")
    expect forecasts_ending(turning, " - beacon!") == "S"

    landing = last_reply("--comet 2 --beacons", ["e s s"])
    expect forecasts_ending(landing, " - home!") == "E" and not landing.contains("beacon!")
  })
}

test "a beacon on this face or the site has no mark" with scenarios {
  with_game(() => {
    for comet in [11, 69] {
      lit = last_reply("--comet {comet} --beacons", ["look"])
      unlit = last_reply("--comet {comet}", ["look"])
      expect lit.lines().filter(line => not line.starts_with("BEACON:")) == unlit.lines()
    }
  })
}

test "on a terminal the beacon's marks are green, and no other B is" with scenarios {
  with_game(() => {
    // Both screens have one on the map, and the second has one nearby.
    printed = played_on_terminal("--comet 10 --beacons", "n\nhelp\n")
    expect printed.count("\u{1b}[32m") == 3
    expect printed.count("\u{1b}[32mB\u{1b}[0m\u{1b}[31m^") == 2
    expect printed.count("[\u{1b}[32mB\u{1b}[0m]") == 1
  })
}

test "with beacons on, a hint chooses the shortest way that reaches the beacon" with scenarios {
  with_game(() => {
    expect last_reply("--comet 19 --beacons", ["s", "hint"])
      == "Mission control says: hop south. You can be home in 5 hops.\n"
    expect last_reply("--comet 19 --beacons", ["s", "b", "hint"])
      == "Mission control says: hop east. You can be home in 5 hops.\n"
  })
}

// The sides that a screen shows to the north, west, top, east and south, and then on the ground.
fn sides_shown(reply: Str) -> Text {
  (_, some(below)) = reply.cut_text("THE LANDER") else panic("the screen shows the lander")
  panel = below.cut_text("NEXT HOP").0.replace("|", " ")
  panel.words().filter(word => Side.from_name(word.lower_ascii()) is not none).join(" ")
}

// The map and the nearby surface, without the panels beside that.
fn ground_shown(reply: Str) -> List<Text> {
  lines = reply.lines()
  nearby = lines.find_where(line => line.starts_with("NEARBY")) else panic("it shows the surface")
  key = lines.find_where(line => line.contains("--- ledge")) else panic("the surface has a key")
  lines[2..nearby].map(line => "{line}")
    + lines[nearby..=key].map(line => "{line.first_bytes(panel_column)}")
}

test "another side down turns the lander, and leaves the ground as it was" with scenarios {
  with_game(() => {
    reply = last_reply("--comet 10", ["start antenna"])
    expect reply.lines()[1]
      == "=== COMET 10, antenna down: it can be done in 5 hops ======================="
    expect sides_shown(reply) == "drill battery LEGS CAMERA anchor antenna"
    expect ground_shown(reply) == ground_shown(first_screen(10))
  })
}

test "restart and the praise go by the chosen start" with scenarios {
  with_game(() => {
    input = ["start antenna", "s e e e s", "restart", "e e s e e e"]
    expect last_reply("--comet 10", input[..2]).contains("No route is shorter!")
    expect last_reply("--comet 10", input[..3]) == last_reply("--comet 10", input[..1])
    expect last_reply("--comet 10", input).contains("There's a shorter route, too.")
  })
}

test "a second start tips from the comet's own, and isn't a hop" with scenarios {
  with_game(() => {
    input = ["start antenna", "n", "START Drill", "undo", "hint"]
    reply = last_reply("--comet 10", input[..3])
    expect reply.contains("COMET 10, drill down: it can be done in 6 hops")
    expect not reply.contains("Your hops")
    expect sides_shown(reply) == "LEGS battery anchor CAMERA antenna drill"
    expect last_reply("--comet 10", input[..4]) == "There's no hop to take back.\n"
    expect last_reply("--comet 10", input)
      == "Mission control says: hop east. You can be home in 6 hops.\n"
  })
}

test "beacons and undo go by the chosen start" with scenarios {
  with_game(() => {
    first = last_reply("--comet 10 --beacons", ["start legs"])
    expect first.contains("COMET 10, LEGS down: it can be done in 5 hops")
    expect beacon_lines(10, ["start legs"]) == ["BEACON: land hop 2 on B with anchor down."]
    expect beacon_lines(10, ["start legs", "n w"])
      == ["Beacon reached!", "BEACON: land hop 4 on B with antenna down."]
    expect last_reply("--comet 10 --beacons", ["start legs", "n w", "undo 9"]) == first
  })
}

test "a comet's own side, its number and next all give a comet's own start" with scenarios {
  with_game(() => {
    for (line, comet) in [("start anchor", 10), ("comet 10", 10), ("next", 11)] {
      reply = last_reply("--comet 10", ["start antenna", line])
      expect reply == first_screen(comet)
      expect reply.contains("=== COMET {comet}: it can be done in 6 hops =")
    }

    expect last_reply("--comet 10", ["n", "start anchor"]) == first_screen(10)
  })
}

test "on the last comet, next leaves a chosen start and its flight as they were" with scenarios {
  with_game(() => {
    arguments = "--comet 9223372036854775807"
    input = ["start camera", "n", "next", "look"]
    expect last_reply(arguments, input[..1]).contains("CAMERA down: it can be done in 5 hops")
    expect last_reply(arguments, input[..3]) == "This is the last comet.\n"
    expect last_reply(arguments, input) == last_reply(arguments, input[..2])
  })
}

test "a comet that's been won can be flown again, with all of its bounces" with scenarios {
  with_game(() => {
    input = ["s e s e", "start drill", "w w"]
    expect last_reply("--comet 5", input[..1]).contains("TOUCHDOWN!")

    reply = last_reply("--comet 5", input[..2])
    expect reply.contains("it can be done in 2 hops")
    expect sides_shown(reply) == "battery antenna anchor LEGS CAMERA drill"
    expect reply.contains("NEXT HOP: 3 squares") and reply.contains("after that: 2 2 1 1\n")
    expect last_reply("--comet 5", input).contains("TOUCHDOWN!")
  })
}

test "a chosen start may need every bounce, or just one" with scenarios {
  with_game(() => {
    expect last_reply("--comet 11", ["start antenna"]).contains("it can be done in 7 hops")
    expect last_reply("--comet 11", ["start antenna", "n n n e e e s"])
      .contains("No route is shorter!")

    reply = last_reply("--comet 38", ["start antenna"])
    expect reply.contains("it can be done in 1 hop =")
    expect forecasts_ending(reply, " - home!") == "N"
    expect last_reply("--comet 38", ["start antenna", "n"]).contains("TOUCHDOWN!")
  })
}

test "start needs just one side" with scenarios {
  with_game(() => {
    for line in ["start", "start top", "start drill legs"] {
      expect last_reply("--comet 10", ["n", line]).starts_with("That isn't a command.")
      expect last_reply("--comet 10", ["n", line, "look"]) == last_reply("--comet 10", ["n"])
    }
  })
}

test "help shows a start that works in a new game, and says that a side can be refused"
    with scenarios {
  with_game(() => {
    help = last_reply("", ["help"])
    expect help.contains("start camera") and not help.contains("start drill")
    expect help.contains("side is refused if no route wins with it down")
    expect last_reply("", ["help", "start camera"])
      .contains("COMET 1, CAMERA down: it can be done in 3 hops")
  })
}

test "a side that leaves no way to win is refused, and the flight goes on" with scenarios {
  with_game(() => {
    input = ["start camera", "n", "start legs", "look"]
    expect last_reply("--comet 2 --beacons", input[..3]) == last_reply("--comet 2", ["start legs"])

    reply = last_reply("--comet 2 --beacons", input)
    expect reply == last_reply("--comet 2 --beacons", input[..2])
    expect reply.contains("COMET 2, CAMERA down:") and reply.contains("Your hops: N\n")
  })
}

test "a refusal and beacons leave a won flight as it was" with scenarios {
  with_game(() => {
    input = ["e w", "start drill", "look", "b", "undo"]
    won = last_reply("", input[..1])
    expect last_reply("", input[..2]).ends_with("\nSides that can win: CAMERA, LEGS.\n")
    expect last_reply("", input[..3]) == won
    expect last_reply("", input[..4]) == won
    expect last_reply("", input)
      .ends_with("\nBEACON: land hop 2 on the sunny site with LEGS down.\n{prompt}\n")
  })
}

test "a refusal lists the sides that can win, with the comet's own and the one being flown"
    with scenarios {
  with_game(() => {
    input = ["start camera", "n", "start drill", "look"]
    expect last_reply("", input[..3]) == """
      This comet can't be won with drill down at the start.
      Sides that can win: CAMERA, LEGS.

      """
    expect last_reply("", input) == last_reply("", input[..2])

    expect last_reply("--comet 2", ["start legs"]) == """
      This comet can't be won with LEGS down at the start.
      Sides that can win: anchor, battery, CAMERA.

      """
    expect last_reply("--comet 5", ["start antenna"])
      .ends_with("\nSides that can win: anchor, battery, CAMERA, drill, LEGS.\n")
    expect last_reply("--comet 6", ["start camera"])
      .ends_with("\nSides that can win: antenna, LEGS.\n")
  })
}

// The row under the map's legend.
fn row_under_legend(arguments: Str, input: [Str]) -> Text {
  reply = last_reply(arguments, input)
  lines = reply.lines()
  legend = lines.find_where(line => line.contains("next hop")) else panic("the map has a legend")
  expect lines[legend + 2].starts_with("NEARBY SURFACE")
  "{lines[legend + 1]}"
}

test "next hops that have no room on the map are named under it" with scenarios {
  with_game(() => {
    cases: List<(Str, List<Str>, Str)> = [
      ("--comet 10", ["w n"], "E lands on N, W lands on N"),
      ("--comet 10", ["start antenna", "w n"], "E lands on N, W lands on N"),
      ("--comet 2", ["s"], "W lands on 0"),
      ("--comet 2", ["s", "restart", "e e e"], "W lands on 2"),
      ("--comet 7", ["e s e"], "S lands on E, W lands on 2"),
      ("--comet 16", ["w n e"], "N lands on 2, E lands on 2, W lands on 2"),
      ("--comet 6", ["e"], "S lands on E"),
      ("--comet 6", ["e", "b"], "E lands on B, S lands on B"),
      ("--comet 3 --beacons", ["w"], "W lands on B"),
      ("--comet 1", ["e n"], "S lands on 1"),
    ]

    for (arguments, input, named) in cases {
      expect row_under_legend(arguments, input) == "  No room on the map: {named}"
    }

    expect last_reply("--comet 2", ["s"]).contains("0N")
    expect last_reply("--comet 2", ["e e e"]).contains("2*")
    expect last_reply("--comet 3 --beacons", ["w"]).contains("BS")
  })
}

// What one screen shows at the place where another has that label on its map.
fn in_place_of(label: Str, reply: Str, other: Str) -> Text {
  for row, line in reply.lines() {
    if line.contains("/") and line.find_bytes(label) is some(column) {
      return "{other.lines()[row][column..column + label.size]}"
    }
  }

  panic("the map doesn't show {label}")
}

test "the beacon's mark comes before a number, and can crowd out a next hop" with scenarios {
  with_game(() => {
    unlit = last_reply("--comet 11", ["s"])
    expect in_place_of("0N", unlit, last_reply("--comet 11", ["s", "b"])) == "B0"
    expect row_under_legend("--comet 11", ["s"]) == ""
    expect row_under_legend("--comet 11", ["s", "b"]) == "  No room on the map: N lands on B"
  })
}

test "the beacon's mark leaves room for the path's dot" with scenarios {
  with_game(() => {
    lit = last_reply("--comet 7 --beacons", ["w"])
    expect in_place_of("B.", lit, last_reply("--comet 7 --beacons", ["w", "b"])) == " ."
  })
}

test "the row under the legend is blank if all four hops are drawn, or the flight has ended"
    with scenarios {
  with_game(() => {
    expect row_under_legend("--comet 10", ["w n", "undo"]) == ""
    expect row_under_legend("", ["look"]) == ""
    expect row_under_legend("", ["e n", "s"]) == ""
  })
}

test "on a terminal, a B in the row under the legend isn't green" with scenarios {
  with_game(() => {
    expect played_on_terminal("--comet 6 --beacons", "e\n")
      .contains("  No room on the map: E lands on B, S lands on B")
  })
}

const comet5_after_a_hop: [u8] = embed "../test/comet5.out"

// This also fails if a change to the generator gives players a different comet 5.
test "a whole screen, checked by hand" with scenarios {
  with_game(() => {
    expect played("--comet 5", "s\n").bytes.ends_with(comet5_after_a_hop)
  })
}
