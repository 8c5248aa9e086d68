// Makes the numbered comets. A number gives the same puzzle every time.
import random
import ./comet { Direction, Face, Spot }
import ./flight { Bounces, Course, Terrain }
import ./lander { Lander }
import ./orientation { all_orientations }
import ./search { Route, soft_landings }
import ./shape { Span }
import ./space { Axis }

pub type Number = Int where it >= 1

// `route` is a shortest way to win.
pub type Puzzle {
  pub readonly number: Number,
  pub readonly course: Course,
  pub readonly route: Route,
}
  claim @course.is_won_by(@route)

// How the sharp ground has to matter. Two hops leave no room for a spoiled route.
type Trap = spoils_a_route | spoils_a_first_hop

data Difficulty { span: Span, chips: Size, bounces: Bounces, trap: Trap = :spoils_a_route }

fn difficulty_of(number: Number) -> Difficulty {
  match number {
    1 => Difficulty { span: 2, chips: 1, bounces: [2, 1, 1], trap: :spoils_a_first_hop }
    2 => Difficulty { span: 2, chips: 2, bounces: [2, 2, 1, 1] }
    3 | 4 => Difficulty { span: 3, chips: 6, bounces: [3, 2, 1, 1] }
    5 | 6 => Difficulty { span: 3, chips: 8, bounces: [3, 2, 2, 1, 1] }
    7..=9 => Difficulty { span: 3, chips: 10, bounces: [3, 3, 2, 2, 1, 1] }
    else => Difficulty { span: 4, chips: 28, bounces: [3, 3, 2, 2, 1, 1, 1] }
  }
}

const sharp_share = 0.3

pub fn Puzzle.new(number: Number) -> Puzzle {
  claim result.number == number

  var rng = random.new(number)
  loop {
    (course, route) = propose(edit rng, difficulty_of(number)) else continue
    if not course.is_won_by(route) { panic("the search gave a route that doesn't win") }
    return Puzzle { number, course, route }
  }
}

// Makes a comet, and looks on it for a site that's worth playing for. The shortest route there has
// to leave just one bounce to spare.
fn propose(edit rng: random.Rng, difficulty: Difficulty) -> (Course, Route)? {
  comet = shape.carve(edit rng, difficulty.span, difficulty.chips)
  var faces = comet.exposed_faces()
  rng.shuffle(edit faces)
  start = drop_lander(edit rng, faces.pop() else panic("a comet has faces"))
  terrain = Terrain { comet, sharp: Set.of(faces.filter(_ => rng.chance(sharp_share))) }

  needed = difficulty.bounces[..difficulty.bounces.size - 1]
  safe = soft_landings(terrain, start, needed)
  reckless = soft_landings(Terrain { comet, sharp: Set() }, start, needed)
  for site in faces {
    route = safe.get(site) else continue
    if route.size < needed.size or terrain.sharp.has(site) { continue }

    course = Course { terrain, start, site, bounces: difficulty.bounces }
    has_trap = match difficulty.trap {
      :spoils_a_route =>
        not course.is_won_by(reckless.get(site) else panic("smooth ground blocks no route"))
      :spoils_a_first_hop =>
        Direction.all.any(way => terrain.breaks_camera(start.hop(comet, way, needed[0])))
    }

    if has_trap { return (course, route) }
  }

  none
}

fn drop_lander(edit rng: random.Rng, face: Face) -> Lander {
  var spots = List<Spot>()
  for north in Axis.all {
    if north.is_square_to(face.up) { spots.push(Spot(face, north)) }
  }

  Lander {
    spot: rng.choice(spots) else panic("a face has four edges"),
    orientation: rng.choice(all_orientations()) else panic("a cube has orientations"),
  }
}
