// Makes lumpy comets.
import random
import ./comet { Comet }
import ./globe

// This many cubes lie along each edge of the block that a comet is carved from.
pub type Span = Int where 2 <= it <= 4

// A comet may have no chip left that can be kept, so the tries need a limit. A chip takes about
// four on average, so this one is seldom reached. Changing it would change the comets that do.
const tries_per_chip = 20

// Chips cubes off a block. It keeps a chip only if the map can still show every face and hops can
// still reach them all, so it may stop short of `chips`.
pub fn carve(edit rng: random.Rng, span: Span, chips: Size) -> Comet {
  var comet = Comet.block(span, span, span), chipped = 0
  for _ in 0..tries_per_chip * chips {
    if chipped == chips { break }

    face = rng.choice(comet.exposed_faces()) else panic("a comet has faces")
    _ = comet.cubes.swap_remove(face.cube)
    if globe.shows_everything(comet) and comet.has_one_surface() {
      chipped += 1
    } else {
      comet.cubes.add(face.cube)
    }
  }

  comet
}
