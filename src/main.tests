// Helpers that run the real main on a simulated machine, and read what it prints. The tests that
// use them are in play/, which has a file for each feature.
import server/scenarios { run_command, start_command }
import ./screen { panel_column }

pub fn with_game(scene: fn()) { scenarios.run(main, autostart: false, scene) }

// Everything that a game prints, when it ends well.
pub fn played(arguments: Str, input: Str) -> Text {
  run = run_command(arguments, input: input)
  expect run.exit_code == 0 and run.stderr == ""
  run.stdout
}

// What a game prints in answer to the last of these lines.
pub fn last_reply(arguments: Str, lines: [Str]) -> Text {
  before = played(arguments, lines[..lines.size - 1].join("\n"))
  "{played(arguments, lines.join("\n"))[before.size..]}"
}

// Everything that a game prints on a terminal, when it's given these lines and then quit.
pub fn played_on_terminal(arguments: Str, input: Str) -> Text {
  process = start_command(arguments, has_terminal: true)
  process.type_text("{input}quit\n")
  expect process.wait_for_exit(1m) == 0
  process.terminal_output().utf8_lossy()
}

// What's printed for a comet before any hop, with beacons off.
pub fn first_screen(comet: puzzle.Number) -> Text { wording.view(Game(comet)).text + "\n" }

pub const prompt = "Which way? (n, e, s, w, undo, beacons, hint, help or quit)"

// The lines between the list of hops and the prompt, in a game that starts with beacons on.
pub fn beacon_lines(comet: Int, input: [Str]) -> List<Text> {
  reply = last_reply("--comet {comet} --beacons", input)
  lines = reply.lines()
  expect lines.last() == prompt

  above = lines.find_last_where(line => line == "" or line.starts_with("Your hops:"))
    else panic("a blank line follows the panels")
  lines[above + 1..lines.size - 1].map(line => "{line}")
}

// The letters of the forecasts that end that way.
pub fn forecasts_ending(reply: Str, ending: Str) -> Text {
  forecasts = reply.lines().filter(line => line.ends_with(ending))
  forecasts.map(line => line[panel_column..].trim_start().first_bytes(1)).join("")
}
