// The lander's six sides, and the 24 ways that they can point.
import ./space { Axis }

// These are listed in opposite pairs.
pub type Side = legs | antenna | camera | battery | drill | anchor

// Six ways for the legs to point, times four for the camera, make a cube's 24 orientations.
pub type Orientation { pub readonly legs: Axis, pub readonly camera: Axis }
  claim @legs.is_square_to(@camera)

pub fn Orientation.new(legs: Axis, camera: Axis) -> Orientation {
  proved require legs.is_square_to(camera)

  Orientation { legs, camera }
}

pub fn all_orientations() -> List<Orientation> {
  var all = List<Orientation>()
  for legs in Axis.all {
    for camera in Axis.all {
      if legs.is_square_to(camera) { all.push(Orientation(legs, camera)) }
    }
  }

  all
}

pub fn Orientation.side_facing(self, axis: Axis) -> Side {
  claim (result == :legs) == (axis == @legs)
  claim (result == :camera) == (axis == @camera)
  claim (result == :antenna) == (axis == @legs.opposite())
  claim (result == :battery) == (axis == @camera.opposite())

  if axis == @legs { return :legs }
  if axis == @legs.opposite() { return :antenna }
  if axis == @camera { return :camera }
  if axis == @camera.opposite() { return :battery }
  if axis == @legs.cross(@camera) { :drill } else { :anchor }
}

// Makes the quarter turn that carries `from` to `to`.
pub fn Orientation.turned(self, from: Axis, to: Axis) -> Orientation {
  proved require from.is_square_to(to)

  // The lander turns as one rigid body, so it never becomes its own mirror image.
  claim every axis: Axis {
    result.side_facing(axis.turned(from, to)) == @side_facing(axis)
  }

  Orientation(@legs.turned(from, to), @camera.turned(from, to))
}

pub proof fn each_side_faces_one_way(orientation: Orientation, a: Axis, b: Axis) {
  claim (orientation.side_facing(a) == orientation.side_facing(b)) == (a == b)
}

expect Set.of(all_orientations()).size == 24

test "it takes four quarter turns to come back" {
  start = each(all_orientations())
  var now = start
  for turns in 1..=4 {
    now = now.turned(:plus_z, :minus_x)
    expect (now == start) == (turns == 4)
  }
}
