// How the lander tumbles from square to square.
import ./comet { Comet, Direction, Face, Spot }
import ./orientation { Orientation, Side }
import ./space { Axis }

// How many squares a hop covers. Four would spin the lander back to where it began.
pub type Bounce = Int where 1 <= it <= 3

pub data Lander { spot: Spot, orientation: Orientation }

pub fn Lander.side_down(self) -> Side { @orientation.side_facing(@spot.face.up.opposite()) }

pub fn Lander.side_up(self) -> Side { @orientation.side_facing(@spot.face.up) }

pub fn Lander.side_toward(self, direction: Direction) -> Side {
  @orientation.side_facing(@spot.heading(direction))
}

// Flies one square. The lander always spins a quarter turn forward in space, so where the ground
// folds beneath it, it comes down on a different side than it would have on the flat.
fn Lander.tumble(self, comet: Comet, direction: Direction) -> Lander {
  claim result.spot == comet.step(@spot, direction)
  claim result.side_down() == match comet.fold(@spot, direction) {
    :flat => @side_toward(direction)
    :ledge => @side_down()
    :wall => @side_up()
  }

  // It tips forward, with no twist: its top comes to the front, and its front goes underneath.
  claim result.orientation.side_facing(@spot.heading(direction)) == @side_up()
  claim result.orientation.side_facing(@spot.face.up.opposite()) == @side_toward(direction)

  Lander {
    spot: comet.step(@spot, direction),
    orientation: @orientation.turned(@spot.face.up, @spot.heading(direction)),
  }
}

pub fn Lander.hop(self, comet: Comet, direction: Direction, bounce: Bounce) -> Lander {
  claim if comet.is_exposed(@spot.face) { comet.is_exposed(result.spot.face) }

  // It crosses as many squares as its bounce, all in the one direction.
  claim result == match bounce {
    1 => @tumble(comet, direction)
    2 => @tumble(comet, direction).tumble(comet, direction)
    else => @tumble(comet, direction).tumble(comet, direction).tumble(comet, direction)
  }

  var lander = self
  for _ in 0..bounce { lander = lander.tumble(comet, direction) }
  lander
}

// Makes a quarter turn that way, without leaving the spot.
fn Lander.tipped(self, direction: Direction) -> Lander {
  claim result.spot == @spot and result.side_down() == @side_toward(direction)
  claim result.side_toward(direction) == @side_up()

  Lander { ..self, orientation: @orientation.turned(@spot.face.up, @spot.heading(direction)) }
}

pub fn Lander.tipped_onto(self, side: Side) -> Lander {
  claim result.spot == @spot and result.side_down() == side
  claim if side == @side_down() { result == self }

  // There's no twist: the top takes that side's place, or else north and south change places.
  claim every direction: Direction {
    if side == @side_toward(direction) { result.side_toward(direction) == @side_up() }
  }

  claim if side == @side_up() { result.side_toward(:north) == @side_toward(:south) }

  proof each_side_has_one_place(self, side)
  if side == @side_down() { return self }

  match Direction.all.first_where(direction => @side_toward(direction) == side) {
    some(direction) => @tipped(direction)
    none => @tipped(:north).tipped(:north)  // That side is on top.
  }
}

// A side is on the ground, on top or in just one direction.
proof fn each_side_has_one_place(lander: Lander, side: Side) {
  claim (side == lander.side_down() or side == lander.side_up())
    != Direction.all.any(direction => side == lander.side_toward(direction))
  claim every a: Direction, b: Direction {
    if lander.side_toward(a) == lander.side_toward(b) { a == b }
  }
}

// The orientations fall into two halves, and every quarter turn goes from one half to the other.
spec fn half(orientation: Orientation) -> Int {
  legs = orientation.legs
  camera = orientation.camera
  is_cyclic = legs.x * camera.y != 0 or legs.y * camera.z != 0 or legs.z * camera.x != 0
  if is_cyclic { 0 } else { 1 }
}

// Compares the lander's half with the color of its cube on a three-dimensional checkerboard.
spec fn parity(lander: Lander) -> Int {
  cube = lander.spot.face.cube
  (cube.x + cube.y + cube.z + half(lander.orientation)).floor_mod(2)
}

// So flat ground can bring the lander to a given square in only one half of its orientations, and
// a trip around a corner, which crosses three folds, brings it there in the other half.
pub proof fn only_folds_change_parity(lander: Lander, comet: Comet, direction: Direction) {
  claim (parity(lander.tumble(comet, direction)) == parity(lander))
    == (comet.fold(lander.spot, direction) == :flat)
}
