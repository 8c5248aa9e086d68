// The screen's panels: the marks on the map, the row under its legend, and the forecast.
import server/scenarios
import ../main { forecasts_ending, last_reply, played, with_game }

const comet5_after_a_hop: [u8] = embed "../../test/comet5.out"

// The row under the map's legend.
fn row_under_legend(arguments: Str, input: [Str]) -> Text {
  reply = last_reply(arguments, input)
  lines = reply.lines()
  legend = lines.find_where(line => line.contains("next hop")) else panic("the map has a legend")
  expect lines[legend + 2].starts_with("NEARBY SURFACE")
  "{lines[legend + 1]}"
}

// What one screen shows at the place where another has that label on its map.
fn in_place_of(label: Str, reply: Str, other: Str) -> Text {
  for row, line in reply.lines() {
    if line.contains("/") and line.find_bytes(label) is some(column) {
      return "{other.lines()[row][column..column + label.size]}"
    }
  }

  panic("the map doesn't show {label}")
}

// This also fails if a change to the generator gives players a different comet 5.
test "a whole screen, checked by hand" with scenarios {
  with_game(() => {
    expect played("--comet 5", "s\n").bytes.ends_with(comet5_after_a_hop)
  })
}

test "the beacon is marked on the map, nearby and in the forecast" with scenarios {
  with_game(() => {
    first = last_reply("--comet 10 --beacons", ["look"])
    expect first.count("B^") == 1 and first.contains(`/___/        \/B^\/`)

    second = last_reply("--comet 10 --beacons", ["n"])
    expect second.contains("\n [B]| .   .   @^")
    expect forecasts_ending(second, " - beacon!") == "W"
  })
}

test "a forecast promises no beacon to a lander that's turned wrong, or home" with scenarios {
  with_game(() => {
    turning = last_reply("--comet 3 --beacons", ["w"])
    expect turning.count("[B]") == 2 and turning.contains("W  anchor down")
    expect forecasts_ending(turning, " - beacon!") == "S"

    landing = last_reply("--comet 2 --beacons", ["e s s"])
    expect forecasts_ending(landing, " - home!") == "E" and not landing.contains("beacon!")
  })
}

test "a beacon on this face or the site has no mark" with scenarios {
  with_game(() => {
    for comet in [11, 69] {
      lit = last_reply("--comet {comet} --beacons", ["look"])
      unlit = last_reply("--comet {comet}", ["look"])
      expect lit.lines().filter(line => not line.starts_with("BEACON:")) == unlit.lines()
    }
  })
}

test "the beacon's mark comes before a number, and can crowd out a next hop" with scenarios {
  with_game(() => {
    unlit = last_reply("--comet 11", ["s"])
    expect in_place_of("0N", unlit, last_reply("--comet 11", ["s", "b"])) == "B0"
    expect row_under_legend("--comet 11", ["s"]) == ""
    expect row_under_legend("--comet 11", ["s", "b"]) == "  No room on the map: N lands on B"
  })
}

test "the beacon's mark leaves room for the path's dot" with scenarios {
  with_game(() => {
    lit = last_reply("--comet 7 --beacons", ["w"])
    expect in_place_of("B.", lit, last_reply("--comet 7 --beacons", ["w", "b"])) == " ."
  })
}

test "next hops that have no room on the map are named under it" with scenarios {
  with_game(() => {
    cases: List<(Str, List<Str>, Str)> = [
      ("--comet 10", ["w n"], "E lands on N, W lands on N"),
      ("--comet 10", ["start antenna", "w n"], "E lands on N, W lands on N"),
      ("--comet 2", ["s"], "W lands on 0"),
      ("--comet 2", ["s", "restart", "e e e"], "W lands on 2"),
      ("--comet 7", ["e s e"], "S lands on E, W lands on 2"),
      ("--comet 16", ["w n e"], "N lands on 2, E lands on 2, W lands on 2"),
      ("--comet 6", ["e"], "S lands on E"),
      ("--comet 6", ["e", "b"], "E lands on B, S lands on B"),
      ("--comet 3 --beacons", ["w"], "W lands on B"),
      ("--comet 1", ["e n"], "S lands on 1"),
    ]

    for (arguments, input, named) in cases {
      expect row_under_legend(arguments, input) == "  No room on the map: {named}"
    }

    expect last_reply("--comet 2", ["s"]).contains("0N")
    expect last_reply("--comet 2", ["e e e"]).contains("2*")
    expect last_reply("--comet 3 --beacons", ["w"]).contains("BS")
  })
}

test "the row under the legend is blank if all four hops are drawn, or the flight has ended"
    with scenarios {
  with_game(() => {
    expect row_under_legend("--comet 10", ["w n", "undo"]) == ""
    expect row_under_legend("", ["look"]) == ""
    expect row_under_legend("", ["e n", "s"]) == ""
  })
}
