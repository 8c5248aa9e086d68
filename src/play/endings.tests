// How a flight ends.
import server/scenarios
import ../main { played, with_game }

test "the first comet can be won, and leads to the second" with scenarios {
  with_game(() => {
    printed = played("", "e\nw\nnext\n")
    expect printed.starts_with("LAND ON YOUR FEET\n")
    expect printed.contains(
      "Your hops: E W\nTOUCHDOWN! You're on your feet in the sunshine.\nNo route is"
    )
    expect printed.contains("=== COMET 2: it can be done in 3 hops")
  })
}

test "a win by a longer route, and the site without the legs, are told apart" with scenarios {
  with_game(() => {
    expect played("", "n e s\n").contains("There's a shorter route, too.")
    expect played("", "s e e\n").contains("come to rest in the sun, but not on your legs.")
  })
}

test "each way to lose is explained" with scenarios {
  with_game(() => {
    expect played("", "w\nn\n").ends_with("""
      CRUNCH! The camera broke on sharp ground.
      Type undo, restart or hint.
      This flight is over. Type undo, restart or next.

      """)
    expect played("", "s n n n").ends_with("""
      OUT OF BOUNCES. You've come to rest in the shade.
      Type undo, restart or hint.
      (The flight ended with 1 hop of that line left over.)

      """)
  })
}
