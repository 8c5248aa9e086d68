// The grid that the comet is built on, and quarter turns in it.

// The six ways that something can point.
pub table Axis | x: Int | y: Int | z: Int {
  plus_x       | 1      | 0      | 0
  minus_x      | -1     | 0      | 0
  plus_y       | 0      | 1      | 0
  minus_y      | 0      | -1     | 0
  plus_z       | 0      | 0      | 1
  minus_z      | 0      | 0      | -1
}

pub fn Axis.opposite(self) -> Axis {
  claim result.x == -@x and result.y == -@y and result.z == -@z

  match self {
    :plus_x => :minus_x
    :minus_x => :plus_x
    :plus_y => :minus_y
    :minus_y => :plus_y
    :plus_z => :minus_z
    :minus_z => :plus_z
  }
}

pub fn Axis.is_square_to(self, other: Axis) -> Bool {
  claim result == (@x * other.x + @y * other.y + @z * other.z == 0)

  self != other and self != other.opposite()
}

// The cross product, by the right-hand rule.
pub fn Axis.cross(self, other: Axis) -> Axis {
  proved require @is_square_to(other)
  claim result.x == @y * other.z - @z * other.y
  claim result.y == @z * other.x - @x * other.z
  claim result.z == @x * other.y - @y * other.x

  x = @y * other.z - @z * other.y
  y = @z * other.x - @x * other.z
  z = @x * other.y - @y * other.x
  match (x, y, z) {
    (1, _, _) => :plus_x
    (-1, _, _) => :minus_x
    (_, 1, _) => :plus_y
    (_, -1, _) => :minus_y
    (_, _, 1) => :plus_z
    else => :minus_z
  }
}

spec fn dot(a: Axis, b: Axis) -> Int { a.x * b.x + a.y * b.y + a.z * b.z }

// Where this axis points after the quarter turn that carries `from` to `to`.
pub fn Axis.turned(self, from: Axis, to: Axis) -> Axis {
  proved require from.is_square_to(to)

  // It's a rotation in the plane of the two, which leaves the third axis alone.
  claim dot(result, to) == dot(self, from) and dot(result, from) == -dot(self, to)
  claim dot(result, from.cross(to)) == dot(self, from.cross(to))

  if self == from { return to }
  if self == to { return from.opposite() }
  if self == from.opposite() { return to.opposite() }
  if self == to.opposite() { return from }
  self
}

pub data Point { x: Int, y: Int, z: Int }

pub fn Point.moved(self, axis: Axis) -> Point {
  claim result.x - @x == axis.x and result.y - @y == axis.y and result.z - @z == axis.z

  Point { x: @x + axis.x, y: @y + axis.y, z: @z + axis.z }
}

expect Axis.plus_x.cross(:plus_y) == :plus_z
expect Axis.plus_z.turned(:plus_z, :plus_y) == :plus_y
expect Axis.plus_y.turned(:plus_z, :plus_y) == :minus_z
expect Axis.plus_x.turned(:plus_z, :plus_y) == :plus_x
