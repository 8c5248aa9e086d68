// Starting with another side down.
import server/scenarios
import ../main { beacon_lines, first_screen, forecasts_ending, last_reply, with_game }
import ../orientation { Side }
import ../screen { panel_column }

// The sides that a screen shows to the north, west, top, east and south, and then on the ground.
fn sides_shown(reply: Str) -> Text {
  (_, some(below)) = reply.cut_text("THE LANDER") else panic("the screen shows the lander")
  panel = below.cut_text("NEXT HOP").0.replace("|", " ")
  panel.words().filter(word => Side.from_name(word.lower_ascii()) is not none).join(" ")
}

// The map and the nearby surface, without the panels beside that.
fn ground_shown(reply: Str) -> List<Text> {
  lines = reply.lines()
  nearby = lines.find_where(line => line.starts_with("NEARBY")) else panic("it shows the surface")
  key = lines.find_where(line => line.contains("--- ledge")) else panic("the surface has a key")
  lines[2..nearby].map(line => "{line}")
    + lines[nearby..=key].map(line => "{line.first_bytes(panel_column)}")
}

test "another side down turns the lander, and leaves the ground as it was" with scenarios {
  with_game(() => {
    reply = last_reply("--comet 10", ["start antenna"])
    expect reply.lines()[1]
      == "=== COMET 10, antenna down: it can be done in 5 hops ======================="
    expect sides_shown(reply) == "drill battery LEGS CAMERA anchor antenna"
    expect ground_shown(reply) == ground_shown(first_screen(10))
  })
}

test "restart and the praise go by the chosen start" with scenarios {
  with_game(() => {
    input = ["start antenna", "s e e e s", "restart", "e e s e e e"]
    expect last_reply("--comet 10", input[..2]).contains("No route is shorter!")
    expect last_reply("--comet 10", input[..3]) == last_reply("--comet 10", input[..1])
    expect last_reply("--comet 10", input).contains("There's a shorter route, too.")
  })
}

test "a second start tips from the comet's own, and isn't a hop" with scenarios {
  with_game(() => {
    input = ["start antenna", "n", "START Drill", "undo", "hint"]
    reply = last_reply("--comet 10", input[..3])
    expect reply.contains("COMET 10, drill down: it can be done in 6 hops")
    expect not reply.contains("Your hops")
    expect sides_shown(reply) == "LEGS battery anchor CAMERA antenna drill"
    expect last_reply("--comet 10", input[..4]) == "There's no hop to take back.\n"
    expect last_reply("--comet 10", input)
      == "Mission control says: hop east. You can be home in 6 hops.\n"
  })
}

test "beacons and undo go by the chosen start" with scenarios {
  with_game(() => {
    first = last_reply("--comet 10 --beacons", ["start legs"])
    expect first.contains("COMET 10, LEGS down: it can be done in 5 hops")
    expect beacon_lines(10, ["start legs"]) == ["BEACON: land hop 2 on B with anchor down."]
    expect beacon_lines(10, ["start legs", "n w"])
      == ["Beacon reached!", "BEACON: land hop 4 on B with antenna down."]
    expect last_reply("--comet 10 --beacons", ["start legs", "n w", "undo 9"]) == first
  })
}

test "a comet's own side, its number and next all give a comet's own start" with scenarios {
  with_game(() => {
    for (line, comet) in [("start anchor", 10), ("comet 10", 10), ("next", 11)] {
      reply = last_reply("--comet 10", ["start antenna", line])
      expect reply == first_screen(comet)
      expect reply.contains("=== COMET {comet}: it can be done in 6 hops =")
    }

    expect last_reply("--comet 10", ["n", "start anchor"]) == first_screen(10)
  })
}

test "on the last comet, next leaves a chosen start and its flight as they were" with scenarios {
  with_game(() => {
    arguments = "--comet 9223372036854775807"
    input = ["start camera", "n", "next", "look"]
    expect last_reply(arguments, input[..1]).contains("CAMERA down: it can be done in 5 hops")
    expect last_reply(arguments, input[..3]) == "This is the last comet.\n"
    expect last_reply(arguments, input) == last_reply(arguments, input[..2])
  })
}

test "a comet that's been won can be flown again, with all of its bounces" with scenarios {
  with_game(() => {
    input = ["s e s e", "start drill", "w w"]
    expect last_reply("--comet 5", input[..1]).contains("TOUCHDOWN!")

    reply = last_reply("--comet 5", input[..2])
    expect reply.contains("it can be done in 2 hops")
    expect sides_shown(reply) == "battery antenna anchor LEGS CAMERA drill"
    expect reply.contains("NEXT HOP: 3 squares") and reply.contains("after that: 2 2 1 1\n")
    expect last_reply("--comet 5", input).contains("TOUCHDOWN!")
  })
}

test "a chosen start may need every bounce, or just one" with scenarios {
  with_game(() => {
    expect last_reply("--comet 11", ["start antenna"]).contains("it can be done in 7 hops")
    expect last_reply("--comet 11", ["start antenna", "n n n e e e s"])
      .contains("No route is shorter!")

    reply = last_reply("--comet 38", ["start antenna"])
    expect reply.contains("it can be done in 1 hop =")
    expect forecasts_ending(reply, " - home!") == "N"
    expect last_reply("--comet 38", ["start antenna", "n"]).contains("TOUCHDOWN!")
  })
}

test "start needs just one side" with scenarios {
  with_game(() => {
    for line in ["start", "start top", "start drill legs"] {
      expect last_reply("--comet 10", ["n", line]).starts_with("That isn't a command.")
      expect last_reply("--comet 10", ["n", line, "look"]) == last_reply("--comet 10", ["n"])
    }
  })
}
