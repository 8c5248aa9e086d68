import ./canvas { lines_of }
import ./comet { Spot }
import ./puzzle { Number, Puzzle }

fn name_of(face: Face) -> Label {
  sign = if face.up.name.starts_with("plus") { "+" } else { "-" }
  paint.unmarked("{sign}{face.up.name.last_bytes(1)}")
}

fn with_cube(take comet: Comet, x: Int, y: Int, z: Int) -> Comet {
  comet.cubes.add(Point { x, y, z })
  comet
}

test "a lone cube shows three faces in each hemisphere" {
  expect lines_of(draw(Comet.block(1, 1, 1), name_of)) == [
    `  ____          ____`,
    ` /\ +z\        /\ -y\`,
    `/+x\___\      /-x\___\`,
    `\  /+y /      \  /-z /`,
    ` \/___/        \/___/`,
  ]
}

test "a stair hides nothing, but a pillar hides the ground behind it" {
  expect shows_everything(Comet.block(2, 3, 4))
  expect shows_everything(with_cube(Comet.block(1, 2, 1), 0, 0, 1))
  expect not shows_everything(with_cube(Comet.block(3, 3, 1), 1, 1, 1))
}

fn side_of(a: Place, b: Place) -> List<(Int, Int)> {
  [(a.column, a.row), (b.column, b.row)].sorted()
}

// Reads the map as the help says to: a hop crosses a side of a face into the face that's drawn
// there, or if there's none, into the one at the mirror image of that side.
fn check_map_joins(comet: Comet) {
  faces = comet.exposed_faces()
  outlines = lay_out(faces)
  columns = outlines.flat_map(outline => outline.map(place => place.column)).sorted()
  width = columns[0] + columns[columns.size - 1]

  var drawn = Map<List<(Int, Int)>, List<Face>>()
  for at, outline in outlines {
    for side in 0..4 {
      drawn.get_or_insert(side_of(outline[side], outline[(side + 1) % 4]), []).push(faces[at])
    }
  }

  for at, face in faces {
    outline = outlines[at]
    mirrored = outline.map(place => Place { ..place, column: width - place.column })
    var across = List<Face>()
    for side in 0..4 {
      beside = drawn[side_of(outline[side], outline[(side + 1) % 4])].filter(other => other != face)
      found = if beside.is_empty() {
        drawn[side_of(mirrored[side], mirrored[(side + 1) % 4])]
      } else {
        beside
      }

      expect found.size == 1
      across.push(found[0])
    }

    drawn_lines = [Set.of([across[0], across[2]]), Set.of([across[1], across[3]])]
    for north in Axis.all {
      if not north.is_square_to(face.up) { continue }

      spot = Spot(face, north)
      expect drawn_lines.has(Set.of([comet.step(spot, :north).face, comet.step(spot, :south).face]))
    }
  }
}

test "the map joins faces as a hop does, also where comet 10's cubes touch along an edge alone" {
  comet = Puzzle(10).course.terrain.comet
  has_cube = [(3, 0), (2, 1), (3, 1), (2, 0)].map(((y, z)) => comet.cubes.has(Point { x: 1, y, z }))
  expect has_cube == [true, true, false, false]
  check_map_joins(comet)
}

test "the map of any comet joins faces as a hop does" (number: Number) {
  check_map_joins(Puzzle(number).course.terrain.comet)
}
