// Makes the numbered comets. A number gives the same puzzle every time.
part puzzle_proof

import random
import ./comet { Direction, Face, Spot }
import ./flight { Bounces, Course, Terrain }
import ./lander { Bounce, Lander }
import ./orientation { all_orientations }
import ./rules { Launch, is_crashed, spare_bounces_change_nothing }
import ./search { Route, soft_landings }
import ./shape { Span }
import ./space { Axis }

pub type Number = Int where it >= 1

// `route` is a shortest way to win from the comet's own start.
pub type Puzzle {
  pub readonly number: Number,
  pub readonly course: Course,
  pub readonly route: Route,
}
  claim @course.is_won_by(@route)
  claim @course.launch().is_shortest_win(@course.site, @route)
  claim @course.bounces.size == @route.size + 1
  claim has_fair_ends(@course)
  claim is_trapped(
    @course,
    if @number == 1 { :spoils_a_first_hop } else { :spoils_a_route },
    @route.size,
  )

spec fn has_fair_ends(course: Course) -> Bool {
  first = course.start.spot.face
  first != course.site
    and not course.terrain.sharp.has(first)
    and not course.terrain.sharp.has(course.site)
}

// How the sharp ground has to matter. Two hops leave no room for a spoiled route.
type Trap = spoils_a_route | spoils_a_first_hop

// A spoiled route is one of at most `hops` hops that would have won on smooth ground.
spec fn is_trapped(course: Course, trap: Trap, hops: Int) -> Bool {
  launch = course.launch()
  match trap {
    :spoils_a_route => any route: Route {
      route.size <= hops
        and launch.smoothed().wins(course.site, route)
        and not launch.wins(course.site, route)
    }
    :spoils_a_first_hop => any direction: Direction {
      is_crashed(launch.end_of([direction]), course.terrain)
    }
  }
}

data Difficulty { span: Span, chips: Size, bounces: Bounces, trap: Trap = :spoils_a_route }

fn difficulty_of(number: Number) -> Difficulty {
  match number {
    1 => Difficulty { span: 2, chips: 1, bounces: [2, 1, 1], trap: :spoils_a_first_hop }
    2 => Difficulty { span: 2, chips: 2, bounces: [2, 2, 1, 1] }
    3 | 4 => Difficulty { span: 3, chips: 6, bounces: [3, 2, 1, 1] }
    5 | 6 => Difficulty { span: 3, chips: 8, bounces: [3, 2, 2, 1, 1] }
    7..=9 => Difficulty { span: 3, chips: 10, bounces: [3, 3, 2, 2, 1, 1] }
    else => Difficulty { span: 4, chips: 28, bounces: [3, 3, 2, 2, 1, 1, 1] }
  }
}

const sharp_share = 0.3

pub fn Puzzle.new(number: Number) -> Puzzle {
  claim result.number == number

  var rng = random.new(number)
  loop {
    (course, route) = propose(edit rng, difficulty_of(number)) else continue
    if not course.is_won_by(route) { panic("the search gave a route that doesn't win") }
    return Puzzle { number, course, route }
  }
}

// Makes a comet, and drops the lander on it.
fn propose(edit rng: random.Rng, difficulty: Difficulty) -> (Course, Route)? {
  claim if result is some((course, route)) {
    course.launch().is_shortest_win(course.site, route)
      and course.bounces.size == route.size + 1
      and has_fair_ends(course)
      and is_trapped(course, difficulty.trap, route.size)
  }

  comet = shape.carve(edit rng, difficulty.span, difficulty.chips)
  var faces = comet.exposed_faces()
  rng.shuffle(edit faces)
  start = drop_lander(edit rng, faces.pop() else panic("a comet has faces"))
  prove not faces.has(start.spot.face)
  terrain = Terrain { comet, sharp: scatter_sharp_ground(edit rng, faces) }
  choose_site(terrain, start, faces, difficulty)
}

// Takes the first site that's worth playing for. The shortest route there has to leave just one
// bounce to spare.
fn choose_site(
  terrain: Terrain,
  start: Lander,
  sites: [Face],
  difficulty: Difficulty,
) -> (Course, Route)? {
  proved require not sites.has(start.spot.face) and not terrain.sharp.has(start.spot.face)
  claim if result is some((course, route)) {
    course.launch().is_shortest_win(course.site, route)
      and course.bounces.size == route.size + 1
      and has_fair_ends(course)
      and is_trapped(course, difficulty.trap, route.size)
  }

  needed = difficulty.bounces[..difficulty.bounces.size - 1]
  safe = soft_landings(terrain, start, needed)
  reckless = soft_landings(Terrain { comet: terrain.comet, sharp: Set() }, start, needed)
  for site in sites {
    route = safe.get(site) else continue
    if route.size < needed.size or terrain.sharp.has(site) { continue }

    // allow(slow-guard): a comet has about 80 faces, and few sites get this far.
    course = Course { terrain, start, site, bounces: difficulty.bounces }
    shortcut = reckless.get(site) else panic("smooth ground blocks no route")
    if has_trap(course, difficulty.trap, shortcut) {
      proof the_spare_bounce_spoils_nothing(course, needed, route, shortcut)
      return (course, route)
    }
  }

  none
}

// `shortcut` is a route that would win if the ground were all smooth.
fn has_trap(course: Course, trap: Trap, shortcut: Route) -> Bool {
  claim if result and course.launch().smoothed().wins(course.site, shortcut) {
    is_trapped(course, trap, shortcut.size)
  } by {
    a_crash_on_the_first_hop_is_a_trap(course, shortcut.size)
  }

  match trap {
    :spoils_a_route => not course.is_won_by(shortcut)
    :spoils_a_first_hop => Direction.all.any(direction => first_hop_crashes(course, direction))
  }
}

fn first_hop_crashes(course: Course, direction: Direction) -> Bool {
  course.terrain.breaks_camera(course.start.hop(course.terrain.comet, direction, course.bounces[0]))
}

fn scatter_sharp_ground(edit rng: random.Rng, faces: [Face]) -> Set<Face> {
  claim every face in result { faces.has(face) }

  var sharp = Set<Face>()
  for face in faces {
    if rng.chance(sharp_share) { sharp.add(face) }
  }

  sharp
}

fn drop_lander(edit rng: random.Rng, face: Face) -> Lander {
  claim result.spot.face == face

  var spots = List<Spot>()
  for north in Axis.all {
    if north.is_square_to(face.up) { spots.push(Spot(face, north)) }
  }

  Lander {
    spot: rng.choice(spots) else panic("a face has four edges"),
    orientation: rng.choice(all_orientations()) else panic("a cube has orientations"),
  }
}
