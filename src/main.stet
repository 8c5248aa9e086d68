// Plays Land on Your Feet, reading a command from each line of standard input.
import cli
import io
import terminal
import ./command
import ./game { Game }
import ./paint { Styled, unmarked }
import ./puzzle
import ./wording

// Bounce a lander around a comet, and reach the sunny site with its legs down.
data Options {
  comet: puzzle.Number = 1,  // the comet to start on
  beacons: Bool,             // start with beacons on
}

Options is cli.Cli { comet as "--comet N" }

fn main() -> u8 {
  options = cli.read<Options>("land") catch e { return cli.report(e) }
  play(Game(options.comet, options.beacons)) catch e { return io.report(1, "land: {e}") }
  0
}

fn play(take current: Game) {
  show(unmarked(wording.welcome))
  show(wording.view(current))

  var input = io.stdin()
  while input.read_line() is some(line) {
    order = command.parse(line) else {
      show(unmarked(wording.not_a_command))
      continue
    }

    outcome = current.obey(order)
    show(wording.reply(current, outcome))
    if outcome is :quit { return }
  }
}

fn show(styled: Styled) {
  has_color = terminal.palette(:output) is not (:plain | :no_color)
  if has_color { Console.print(paint.in_color(styled)) } else { Console.print(styled.text) }
}
