// Draws the ground around the lander as if it were peeled off the comet and laid flat.
import ./canvas { Canvas }
import ./comet { Comet, Direction, Face, Fold, Spot }
import ./paint { Styled }

// As far as the longest bounce.
const reach = 3

// There's room for three characters on a square.
pub type Label = Styled where it.text.size == 3

// North is at the top. `label` is given each face, and how far east and south of the middle it is.
pub fn draw(comet: Comet, middle: Spot, label: fn(Face, Int, Int) -> Label) -> Canvas {
  squares = unfold(comet, middle)
  var canvas = Canvas()
  for (east, south), spot in squares {
    column = 4 * (east + reach)
    row = 2 * (south + reach)
    canvas.write_styled(column, row, label(spot.face, east, south))
    if squares.has((east + 1, south)) {
      canvas.write(column + 3, row, between_columns(comet.fold(spot, :east)))
    }

    if squares.has((east, south + 1)) {
      canvas.write(column, row + 1, between_rows(comet.fold(spot, :south)))
    }
  }

  canvas
}

table between_columns(fold: Fold) -> Str {
  :flat  => " "
  :ledge => "|"
  :wall  => "#"
}

table between_rows(fold: Fold) -> Str {
  :flat  => "   "
  :ledge => "---"
  :wall  => "###"
}

// Gives the spot at each offset, east and south, from the middle. Ground can't lie flat around a
// corner, so a square is left out unless every direct way to it leads to the same spot.
fn unfold(comet: Comet, middle: Spot) -> Map<(Int, Int), Spot> {
  var squares = Map.of_pairs([((0, 0), middle)])
  for (sideways, dx) in [(Direction.east, 1), (Direction.west, -1)] {
    for (lengthways, dy) in [(Direction.south, 1), (Direction.north, -1)] {
      for x in 0..=reach {
        for y in 0..=reach {
          by_row = squares.get(((x - 1) * dx, y * dy)).map(spot => comet.step(spot, sideways))
          by_column = squares.get((x * dx, (y - 1) * dy)).map(spot => comet.step(spot, lengthways))
          square = match (x, y) {
            (0, 0) => none
            (_, 0) => by_row
            (0, _) => by_column
            else => if by_row == by_column { by_row } else { none }
          }

          if square is some(spot) { squares[(x * dx, y * dy)] = spot }
        }
      }
    }
  }

  squares
}
