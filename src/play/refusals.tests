// Refusing a side that leaves no way to win.
import server/scenarios
import ../main { last_reply, prompt, with_game }

test "help shows a start that works in a new game, and says that a side can be refused"
    with scenarios {
  with_game(() => {
    help = last_reply("", ["help"])
    expect help.contains("start camera") and not help.contains("start drill")
    expect help.contains("side is refused if no route wins with it down")
    expect last_reply("", ["help", "start camera"])
      .contains("COMET 1, CAMERA down: it can be done in 3 hops")
  })
}

test "a refusal lists the sides that can win, with the comet's own and the one being flown"
    with scenarios {
  with_game(() => {
    input = ["start camera", "n", "start drill", "look"]
    expect last_reply("", input[..3]) == """
      This comet can't be won with drill down at the start.
      Sides that can win: CAMERA, LEGS.

      """
    expect last_reply("", input) == last_reply("", input[..2])

    expect last_reply("--comet 2", ["start legs"]) == """
      This comet can't be won with LEGS down at the start.
      Sides that can win: anchor, battery, CAMERA.

      """
    expect last_reply("--comet 5", ["start antenna"])
      .ends_with("\nSides that can win: anchor, battery, CAMERA, drill, LEGS.\n")
    expect last_reply("--comet 6", ["start camera"])
      .ends_with("\nSides that can win: antenna, LEGS.\n")
  })
}

test "a side that leaves no way to win is refused, and the flight goes on" with scenarios {
  with_game(() => {
    input = ["start camera", "n", "start legs", "look"]
    expect last_reply("--comet 2 --beacons", input[..3]) == last_reply("--comet 2", ["start legs"])

    reply = last_reply("--comet 2 --beacons", input)
    expect reply == last_reply("--comet 2 --beacons", input[..2])
    expect reply.contains("COMET 2, CAMERA down:") and reply.contains("Your hops: N\n")
  })
}

test "a refusal and beacons leave a won flight as it was" with scenarios {
  with_game(() => {
    input = ["e w", "start drill", "look", "b", "undo"]
    won = last_reply("", input[..1])
    expect last_reply("", input[..2]).ends_with("\nSides that can win: CAMERA, LEGS.\n")
    expect last_reply("", input[..3]) == won
    expect last_reply("", input[..4]) == won
    expect last_reply("", input)
      .ends_with("\nBEACON: land hop 2 on the sunny site with LEGS down.\n{prompt}\n")
  })
}
