// Reading commands, choosing a comet, and taking hops back.
import server/scenarios { run_command }
import ../main { first_screen, last_reply, played, with_game }

test "a line may end in a carriage return and a newline, or in neither" with scenarios {
  with_game(() => {
    expect played("", "e\r\nw").ends_with("No route is shorter! Type next for another comet.\n")
  })
}

test "the short commands do what the long ones do" with scenarios {
  with_game(() => {
    expect played("", "s n\nu\nh\n?\nr\n\nq\nn\n")
      == played("", "south north\nundo\nhint\nhelp\nrestart\nlook\nquit\n")
  })
}

test "quit ignores the lines after it" with scenarios {
  with_game(() => {
    expect played("", "help\nquit\nn\n").ends_with("stop playing\nGoodbye.\n")
  })
}

test "any comet can be chosen, from the first to the last" with scenarios {
  with_game(() => {
    expect played("--comet 7", "").contains("=== COMET 7:")
    expect played("--comet {Int.max_value()}", "next\n").ends_with("This is the last comet.\n")
    expect run_command("--comet 0").exit_code == 2
  })
}

test "undo, restart and a mistyped line all leave the first screen" with scenarios {
  with_game(() => {
    for input in ["w\nundo\n", "s n\nrestart\n", "n oops\nlook\n", "comet 3\ncomet 1\n"] {
      expect played("", input).ends_with(first_screen(1))
    }

    expect played("", "undo\n").ends_with("There's no hop to take back.\n")
  })
}

test "undo takes back several hops, or all if there are fewer" with scenarios {
  with_game(() => {
    expect last_reply("--comet 10", ["n w n", "u 2"]) == last_reply("--comet 10", ["n"])
    expect last_reply("--comet 10", ["n", "undo 0"]).starts_with("That isn't a command.")
    expect last_reply("--comet 10", ["n", "undo 0", "look"]) == last_reply("--comet 10", ["n"])
    expect last_reply("--comet 10", ["n w n", "u 2", "undo 9"]) == first_screen(10)
    expect last_reply("--comet 10", ["n", "undo 9", "undo 2"]) == "There's no hop to take back.\n"
    expect last_reply("", ["e w", "undo 2"]) == first_screen(1)
  })
}
