// Draws a comet as two hemispheres, seen from opposite corners. A lone cube looks like this:
//
//      ____
//     /\   \
//    /  \___\
//    \  /   /
//     \/___/
import ./canvas { Canvas }
import ./comet { Comet, Face }
import ./paint { Styled }
import ./space { Axis, Point }

type Hemisphere = near | far

fn hemisphere_of(face: Face) -> Hemisphere {
  if face.up is :plus_x | :plus_y | :plus_z { :near } else { :far }
}

// A place in a picture. Columns count the gaps between characters, and rows their baselines.
data Place { column: Int, row: Int }

fn project(corner: Point, hemisphere: Hemisphere) -> Place {
  column = 2 * corner.y + 2 * corner.z - 4 * corner.x
  Place {
    column: if hemisphere == :near { column } else { -column },
    row: 2 * (corner.y - corner.z),
  }
}

// The four corners, in order around the face.
fn corners(face: Face) -> [Point; 4] {
  first = if hemisphere_of(face) == :near { face.cube.moved(face.up) } else { face.cube }
  (along, across) = match face.up {
    :plus_x | :minus_x => (Axis.plus_y, Axis.plus_z)
    :plus_y | :minus_y => (Axis.plus_z, Axis.plus_x)
    :plus_z | :minus_z => (Axis.plus_x, Axis.plus_y)
  }

  [first, first.moved(along), first.moved(along).moved(across), first.moved(across)]
}

// Whether the two pictures show the whole of every face, and only join faces that really meet. That
// holds if no two corners are drawn at the same place.
pub fn shows_everything(comet: Comet) -> Bool {
  var drawn = Map<(Hemisphere, Place), Point>()
  for face in comet.exposed_faces() {
    hemisphere = hemisphere_of(face)
    for corner in corners(face) {
      if drawn.get_or_insert((hemisphere, project(corner, hemisphere)), corner) != corner {
        return false
      }
    }
  }

  true
}

// There's room for two characters on a face.
pub const label_size = 2

pub type Label = Styled where it.text.size == label_size

const gap = 6

// Draws the hemispheres side by side. They share an outline, as mirror images of each other.
pub fn draw(comet: Comet, label: fn(Face) -> Label) -> Canvas {
  require not comet.cubes.is_empty()

  faces = comet.exposed_faces()
  outlines = lay_out(faces)

  // The level edges go first, so that the slanted ones cover their ends.
  var canvas = Canvas()
  for is_level in [true, false] {
    for outline in outlines {
      for at, from in outline {
        to = outline[(at + 1) % 4]
        if (from.row == to.row) == is_level { draw_edge(edit canvas, from, to) }
      }
    }
  }

  for at, outline in outlines {
    column = (outline[0].column + outline[2].column) / 2
    row = (outline[0].row + outline[2].row) / 2
    canvas.write_styled(column - 1, row, label(faces[at]))
  }

  canvas
}

// Gives the places of each face's corners on the canvas.
fn lay_out(faces: [Face]) -> List<List<Place>> {
  near = faces.flat_map(face => corners(face).map(corner => project(corner, :near)))
  left = near.map(place => place.column).min() else panic("a comet has faces")
  right = near.map(place => place.column).max() else panic("a comet has faces")
  top = near.map(place => place.row).min() else panic("a comet has faces")

  faces.map(face => {
    hemisphere = hemisphere_of(face)
    origin = if hemisphere == :near { -left } else { (right - left) + gap + right }
    corners(face).map(corner => {
      place = project(corner, hemisphere)
      Place { column: origin + place.column, row: place.row - top }
    })
  })
}

fn draw_edge(edit canvas: Canvas, from: Place, to: Place) {
  (high, low) = if from.row <= to.row { (from, to) } else { (to, from) }
  if high.row == low.row {
    canvas.write(min(high.column, low.column), high.row, "____")
  } else if low.column > high.column {
    canvas.write(high.column, high.row + 1, `\`)
    canvas.write(high.column + 1, high.row + 2, `\`)
  } else {
    canvas.write(high.column - 1, high.row + 1, "/")
    canvas.write(high.column - 2, high.row + 2, "/")
  }
}
