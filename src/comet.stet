// A comet built of cubes, and how to get from one square of its surface to the next.
import ./space { Axis, Point }

pub data Comet { cubes: Set<Point> }

// One side of a cube. `up` points away from the cube.
pub data Face { cube: Point, up: Axis }

pub fn Comet.block(width: Int, depth: Int, height: Int) -> Comet {
  var cubes = Set<Point>()
  for x in 0..width {
    for y in 0..depth {
      for z in 0..height { cubes.add(Point { x, y, z }) }
    }
  }

  Comet { cubes }
}

spec fn covers(cube: Point, face: Face) -> Bool {
  cube.x - face.cube.x == face.up.x
    and cube.y - face.cube.y == face.up.y
    and cube.z - face.cube.z == face.up.z
}

pub fn Comet.is_exposed(self, face: Face) -> Bool {
  claim result == (@cubes.has(face.cube) and every other in @cubes { not covers(other, face) })

  @cubes.has(face.cube) and not @cubes.has(face.cube.moved(face.up))
}

pub fn Comet.exposed_faces(self) -> List<Face> {
  claim every face: Face {
    result.count_of(face) == if @is_exposed(face) { 1 } else { 0 }
  }

  var faces = List<Face>()
  for cube in @cubes {
    invariant every face: Face {
      faces.count_of(face) == if @is_exposed(face) and not _rest.has(face.cube) { 1 } else { 0 }
    }

    spec before = faces
    for at, up in Axis.all {
      invariant every face: Face {
        faces.count_of(face)
          == before.count_of(face)
            + if @is_exposed(face) and face.cube == cube and Int(face.up) < at { 1 } else { 0 }
      }

      if @is_exposed(Face { cube, up }) { faces.push(Face { cube, up }) }
    }
  }

  faces
}

pub type Direction = north | east | south | west

// A face, and which way is north on it. A comet has no poles, so north is carried along the ground.
pub type Spot { pub readonly face: Face, pub readonly north: Axis }
  claim @north.is_square_to(@face.up)

pub fn Spot.new(face: Face, north: Axis) -> Spot {
  proved require north.is_square_to(face.up)

  Spot { face, north }
}

pub fn Spot.heading(self, direction: Direction) -> Axis {
  claim result.is_square_to(@face.up)

  // Seen from above, the compass runs clockwise.
  claim match direction {
    :north => result == @north
    :east => result.cross(@north) == @face.up
    :south => result == @north.opposite()
    :west => @north.cross(result) == @face.up
  }

  match direction {
    :north => @north
    :east => @north.cross(@face.up)
    :south => @north.opposite()
    :west => @face.up.cross(@north)
  }
}

// What the ground does at the edge of a square. It falls away at a ledge, and rises at a wall.
pub type Fold = flat | ledge | wall

// Where two cubes touch along an edge alone, a ledge and a wall share that edge. The wall counts,
// since the crack between the cubes has no width for the lander to get through.
pub fn Comet.fold(self, spot: Spot, direction: Direction) -> Fold {
  spec heading = spot.heading(direction)
  spec beside = Face { cube: spot.face.cube.moved(heading), up: spot.face.up }
  spec facing = Face {
    cube: spot.face.cube.moved(spot.face.up).moved(heading),
    up: heading.opposite(),
  }

  spec below = Face { cube: spot.face.cube, up: heading }
  claim (result == :flat) == @is_exposed(beside)
  claim if @is_exposed(spot.face) { (result == :wall) == @is_exposed(facing) }
  claim if @is_exposed(spot.face) {
    (result == :ledge) == (@is_exposed(below) and not @is_exposed(facing))
  }

  ahead = spot.face.cube.moved(spot.heading(direction))
  if @cubes.has(ahead.moved(spot.face.up)) { return :wall }
  if @cubes.has(ahead) { :flat } else { :ledge }
}

// Whether the edge of `a` that lies toward `ahead` is also the edge of `b` that lies away from
// `onward`. This compares the edges' midpoints, doubled to keep them whole.
spec fn share_an_edge(a: Face, ahead: Axis, b: Face, onward: Axis) -> Bool {
  2 * a.cube.x + a.up.x + ahead.x == 2 * b.cube.x + b.up.x - onward.x
    and 2 * a.cube.y + a.up.y + ahead.y == 2 * b.cube.y + b.up.y - onward.y
    and 2 * a.cube.z + a.up.z + ahead.z == 2 * b.cube.z + b.up.z - onward.z
}

// The next square in that direction.
pub fn Comet.step(self, spot: Spot, direction: Direction) -> Spot {
  claim if @is_exposed(spot.face) { @is_exposed(result.face) }

  // It crosses the one edge that lies that way, and the same direction then leads straight on.
  claim share_an_edge(spot.face, spot.heading(direction), result.face, result.heading(direction))
  claim result.face.up == match @fold(spot, direction) {
    :flat => spot.face.up
    :ledge => spot.heading(direction)
    :wall => spot.heading(direction).opposite()
  }

  cube = spot.face.cube
  up = spot.face.up
  heading = spot.heading(direction)
  match @fold(spot, direction) {
    :flat => Spot(Face { cube: cube.moved(heading), up }, spot.north)
    :ledge => Spot(Face { cube, up: heading }, spot.north.turned(up, heading))
    :wall => Spot(
      Face { cube: cube.moved(heading).moved(up), up: heading.opposite() },
      spot.north.turned(heading, up),
    )
  }
}

// Whether steps lead from any exposed face to every other. They don't if some cubes are adrift, or
// touch the rest at a corner alone.
pub fn Comet.has_one_surface(self) -> Bool {
  faces = @exposed_faces()
  first = faces.first() else return false
  var reached = Set.of([first]), waiting: List<Face> = [first]

  // Each face waits its turn just once, so they run out early only if some can't be reached.
  for _ in 0..faces.size {
    face = waiting.pop() else return false
    for north in Axis.all {
      if not north.is_square_to(face.up) { continue }

      next = @step(Spot(face, north), :north).face
      if not reached.has(next) {
        reached.add(next)
        waiting.push(next)
      }
    }
  }

  true
}

spec fn are_opposite(a: Direction, b: Direction) -> Bool {
  (a, b) is (:north, :south) | (:south, :north) | (:east, :west) | (:west, :east)
}

// The surface has no jumps or one-way edges.
pub proof fn a_step_can_be_retraced(comet: Comet, spot: Spot, out: Direction, back: Direction) {
  require comet.is_exposed(spot.face), are_opposite(out, back)

  claim comet.step(comet.step(spot, out), back) == spot
}

// The lander is in the empty cell above its face. It only ever leaves that cell by an open side.
pub proof fn no_step_squeezes_between_cubes(comet: Comet, spot: Spot, direction: Direction) {
  spec cell = spot.face.cube.moved(spot.face.up)
  spec next = comet.step(spot, direction).face
  claim next.cube.moved(next.up) == cell or not comet.cubes.has(cell.moved(spot.heading(direction)))
}
