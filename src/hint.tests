import ./comet { Direction }
import ./puzzle { Puzzle }

type Level = Int where 1 <= it <= 12

test "following a hint wins, whatever was flown before" (level: Level, flown: List<Direction>) {
  var flight = Flight(Puzzle(level).course)
  for direction in flown { _ = flight.hop(direction) }

  hint = for_flight(copy flight)
  for _ in 0..hint.undos { expect flight.undo() }
  for direction in hint.route { expect flight.hop(direction) }
  expect flight.status() == :won
}

test "a player on a winning route is never sent back" {
  puzzle = Puzzle(each(1..=10))
  var flight = Flight(puzzle.course)
  for at, direction in puzzle.route {
    hint = for_flight(copy flight)
    expect hint.undos == 0 and hint.route.size == puzzle.route.size - at
    expect flight.hop(direction)
  }
}
