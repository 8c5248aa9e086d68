import random
import ./canvas { lines_of }
import ./shape { Span }
import ./space { Axis, Point }

test "a stair is unfolded with its ledges and its wall, and torn at its corners" {
  var comet = Comet.block(2, 2, 1)
  for x in 0..2 { comet.cubes.add(Point { x, y: 1, z: 1 }) }

  middle = Spot(Face { cube: Point { x: 0, y: 0, z: 0 }, up: :plus_z }, :plus_y)
  picture = draw(comet, middle, (_, east, south) => {
    paint.unmarked(if (east, south) == (0, 0) { " @ " } else { " . " })
  })

  expect lines_of(picture) == [
    "             .   .",
    "            --- ---",
    "             .   .",
    "            --- ---",
    "             .   .",
    "            ### ###",
    " .   . | . | @   . | . | .",
    "            --- ---",
    "             .   .",
    "            --- ---",
    "             .   .",
    "",
    "             .   .",
  ]
}

test "squares that are drawn side by side are a step apart" (seed: Int, span: Span) {
  var rng = random.new(seed)
  comet = shape.carve(edit rng, span, span * span - 2)
  face = rng.choice(comet.exposed_faces()) else panic("a comet has faces")
  north = Axis.all.first_where(axis => axis.is_square_to(face.up)) else panic("four axes are")
  squares = unfold(comet, Spot(face, north))
  for offset in -3..=3 { expect squares.has((offset, 0)) and squares.has((0, offset)) }
  for (east, south), spot in squares {
    if squares.get((east + 1, south)) is some(next) { expect comet.step(spot, :east) == next }
    if squares.get((east, south - 1)) is some(next) { expect comet.step(spot, :north) == next }
  }
}
