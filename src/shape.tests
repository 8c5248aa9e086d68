import ./canvas { lines_of }
import ./comet { Direction, Spot }
import ./paint { unmarked }
import ./puzzle { Puzzle }
import ./space { Axis }

// Up to half of the block is chipped away.
fn carved(seed: Int, span: Span, chips: u8) -> Comet {
  var rng = random.new(seed)
  carve(edit rng, span, Int(chips) % (span.pow(3) / 2 + 1))
}

test "the map shows each face of a carved comet once" (seed: Int, span: Span, chips: u8) {
  comet = carved(seed, span, chips)
  faces = comet.exposed_faces()
  picture = globe.draw(comet, face => {
    at = faces.find(face) else panic("it's exposed")
    unmarked(at.hex(2))
  })

  labels = lines_of(picture)
    .flat_map(line => line.split_in(drawing).filter(word => word != "").map(word => "{word}"))
  expect labels.sorted() == List.filled_by(faces.size, at => at.hex(2))
}

const drawing = ascii_set(` /\_`)

fn check_every_face_is_reached(comet: Comet) {
  faces = comet.exposed_faces()
  var seen = Set.of([faces[0]]), waiting = copy faces[..1]
  while waiting.pop() is some(face) {
    for north in Axis.all {
      if not north.is_square_to(face.up) { continue }

      next = comet.step(Spot(face, north), :north).face
      if not seen.has(next) { waiting.push(next) }
      seen.add(next)
    }
  }

  expect seen == Set.of(faces)
}

test "a carved comet has one unbroken surface" (seed: Int, span: Span, chips: u8) {
  check_every_face_is_reached(carved(seed, span, chips))
}

// Random seeds seldom offer such a chip, but these comets' seeds do.
test "no chip leaves a cube hanging by a corner, where no hop can reach it" {
  check_every_face_is_reached(Puzzle(each(27597, 41032, 61272)).course.terrain.comet)
}

test "carving takes the chips that were asked for" {
  expect carved(each(0..20), 3, 7).cubes.size == 20
}
