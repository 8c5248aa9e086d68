// Hints, with beacons off and on.
import server/scenarios
import ../main { last_reply, played, with_game }

test "a hint gives the next hop, or says how far to go back" with scenarios {
  with_game(() => {
    expect played("", "hint\n").ends_with("says: hop east. You can be home in 2 hops.\n")
    expect played("", "w\nhint\n").contains("Undo 1 hop, and then hop east.")
    expect played("", "e n n\nhint\n").ends_with(
      "no way home from here.\nUndo 2 hops, and then hop west. You can be home in 1 hop.\n"
    )
    expect played("", "e w\nhint\n").contains("You've landed already.")
  })
}

test "with beacons on, a hint chooses the shortest way that reaches the beacon" with scenarios {
  with_game(() => {
    expect last_reply("--comet 19 --beacons", ["s", "hint"])
      == "Mission control says: hop south. You can be home in 5 hops.\n"
    expect last_reply("--comet 19 --beacons", ["s", "b", "hint"])
      == "Mission control says: hop east. You can be home in 5 hops.\n"
  })
}
