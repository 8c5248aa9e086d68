// Which marks are colored, and when.
import server/scenarios
import ../main { played, played_on_terminal, with_game }
import ../paint { unmarked }

test "a terminal gets color, and a pipe doesn't" with scenarios {
  with_game(() => {
    expect not played("", "").contains("\u{1b}")
    expect played_on_terminal("", "").contains(paint.in_color(unmarked("@")))
  })
}

test "NO_COLOR leaves a terminal without color" with scenarios {
  with_game(() => {
    printed = played_on_terminal("NO_COLOR=1", "")
    expect printed.contains("@ you")
    expect not printed.contains("\u{1b}")
  })
}

test "on a terminal, each mark and each of the map's lines has its color" with scenarios {
  (mark, style) = each(
    ("*", "1;33"),  // bold yellow
    ("^", "31"),    // red
    ("@", "1;36"),  // bold cyan
    ("/", "2"),     // faint
    (`\`, "2"),
    ("_", "2"),
  )
  with_game(() => {
    count = played("", "").count(mark)
    expect count > 0
    expect played_on_terminal("", "").count("\u{1b}[{style}m{mark}\u{1b}[0m") == count
  })
}

test "on a terminal the beacon's marks are green, and no other B is" with scenarios {
  with_game(() => {
    // Both screens have one on the map, and the second has one nearby.
    printed = played_on_terminal("--comet 10 --beacons", "n\nhelp\n")
    expect printed.count("\u{1b}[32m") == 3
    expect printed.count("\u{1b}[32mB\u{1b}[0m\u{1b}[31m^") == 2
    expect printed.count("[\u{1b}[32mB\u{1b}[0m]") == 1
  })
}

test "on a terminal, a B in the row under the legend isn't green" with scenarios {
  with_game(() => {
    expect played_on_terminal("--comet 6 --beacons", "e\n")
      .contains("  No room on the map: E lands on B, S lands on B")
  })
}
