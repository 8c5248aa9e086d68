// Lighting, reaching and missing beacons, and the lines that tell of it.
import server/scenarios
import ../main { beacon_lines, last_reply, with_game }

fn no_beacon(undos: Int) -> Text {
  "NO BEACON: there's no way home from here. Type undo {undos}."
}

test "beacons lead home on comet 10, by either of two ways" with scenarios {
  with_game(() => {
    for input in ["look", "n"] {
      expect beacon_lines(10, [input]) == ["BEACON: land hop 2 on B with antenna down."]
    }

    expect beacon_lines(10, ["n", "w"])
      == ["Beacon reached!", "BEACON: land hop 4 on B with battery down."]
    for input in ["n w n e", "n w s e"] {
      expect beacon_lines(10, [input])
        == ["Beacon reached!", "BEACON: land hop 6 on the sunny site with LEGS down."]
    }

    expect last_reply("--comet 10 --beacons", ["n w n e w n"])
      == last_reply("--comet 10", ["n w n e w n"])
  })
}

test "with no way home, the game counts the hops back to the last beacon's lighting"
    with scenarios {
  with_game(() => {
    expect beacon_lines(10, ["n e"]) == ["Beacon missed.", no_beacon(2)]
    expect beacon_lines(10, ["n e", "n"]) == [no_beacon(3)]
    expect last_reply("--comet 10 --beacons", ["n e n", "undo 3"])
      == last_reply("--comet 10 --beacons", ["look"])
  })
}

test "a beacon stays lit until its hop, even if there's no way home" with scenarios {
  with_game(() => {
    expect beacon_lines(3, ["n"]) == ["BEACON: land hop 2 on B with anchor down."]
    expect last_reply("--comet 3 --beacons", ["n", "hint"]) == """
      Mission control sees no way home from here.
      Undo 1 hop, and then hop west. You can be home in 3 hops.

      """
  })
}

test "beacons can be turned on and off in the middle of a flight" with scenarios {
  with_game(() => {
    expect beacon_lines(10, ["e s"])
      == ["Beacon missed.", "BEACON: land hop 4 on B with antenna down."]
    expect last_reply("--comet 10", ["e s", "b"]) == last_reply("--comet 10 --beacons", ["e s"])
    expect last_reply("--comet 10", ["e s", "beacons", "b"]) == last_reply("--comet 10", ["e s"])
  })
}

test "the right face and side miss a beacon if the lander is turned the wrong way" with scenarios {
  with_game(() => {
    expect beacon_lines(3, ["w w"])
      == ["Beacon missed: right place, but turned the wrong way.", no_beacon(2)]
    expect beacon_lines(3, ["w w", "undo", "s"])
      == ["Beacon reached!", "BEACON: land hop 3 on the sunny site with LEGS down."]
  })
}

test "beacons stay on for other comets, and may be on this face or the site" with scenarios {
  with_game(() => {
    expect beacon_lines(10, ["next"]) == ["BEACON: land hop 2 on this face with battery down."]
    expect beacon_lines(10, ["next", "s"]) == ["BEACON: land hop 2 on B with battery down."]
    expect beacon_lines(10, ["next", "comet 69"])
      == ["BEACON: land hop 2 on the sunny site with battery down."]
    expect beacon_lines(10, ["n w", "restart"]) == beacon_lines(10, ["look"])
  })
}

test "after a miss, the next beacon can use the spare bounce" with scenarios {
  with_game(() => {
    expect beacon_lines(2, ["e s s"])
      == ["Beacon missed.", "BEACON: land hop 4 on the sunny site with LEGS down."]
    expect last_reply("--comet 2 --beacons", ["e s s", "e"]).contains("There's a shorter route")
  })
}
