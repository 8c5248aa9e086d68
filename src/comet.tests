fn face(x: Int, y: Int, z: Int, up: Axis) -> Face { Face { cube: Point { x, y, z }, up } }

// Two cubes in a row along y, with a third on top of the second.
fn stair() -> Comet {
  var comet = Comet.block(1, 2, 1)
  comet.cubes.add(Point { x: 0, y: 1, z: 1 })
  comet
}

expect Comet.block(2, 3, 4).exposed_faces().size == 52
expect stair().exposed_faces().size == 14

test "going north follows the ground all the way around a stair" {
  start = Spot(face(0, 0, 0, :plus_z), :plus_y)
  steps: List<(Fold, Face)> = [
    (:wall, face(0, 1, 1, :minus_y)),
    (:ledge, face(0, 1, 1, :plus_z)),
    (:ledge, face(0, 1, 1, :plus_y)),
    (:flat, face(0, 1, 0, :plus_y)),
    (:ledge, face(0, 1, 0, :minus_z)),
    (:flat, face(0, 0, 0, :minus_z)),
    (:ledge, face(0, 0, 0, :minus_y)),
    (:ledge, face(0, 0, 0, :plus_z)),
  ]
  var spot = start
  for (fold, next) in steps {
    expect stair().fold(spot, :north) == fold
    spot = stair().step(spot, :north)
    expect spot.face == next
  }

  expect spot == start
}

test "three steps around a corner come back with the compass turned" {
  comet = Comet.block(1, 1, 1)
  start = Spot(face(0, 0, 0, :plus_z), :plus_y)
  expect comet.step(start, :east).face.up == :plus_x

  end = comet.step(comet.step(comet.step(start, :north), :east), :south)
  expect end == Spot(start.face, :plus_x)
}

// Seen from the side, with y to the right and z up, the cubes are A and B:
//
//     . B
//     A .
//
// A's top leads up B's left side, and A's right side leads along B's underside.
test "where two cubes touch along an edge alone, the ground leads onto the other cube" {
  comet = Comet { cubes: Set.of([Point { x: 0, y: 0, z: 0 }, Point { x: 0, y: 1, z: 1 }]) }
  start = Spot(face(0, 0, 0, :plus_z), :plus_y)
  steps: List<(Fold, Face)> = [
    (:wall, face(0, 1, 1, :minus_y)),
    (:ledge, face(0, 1, 1, :plus_z)),
    (:ledge, face(0, 1, 1, :plus_y)),
    (:ledge, face(0, 1, 1, :minus_z)),
    (:wall, face(0, 0, 0, :plus_y)),
    (:ledge, face(0, 0, 0, :minus_z)),
    (:ledge, face(0, 0, 0, :minus_y)),
    (:ledge, face(0, 0, 0, :plus_z)),
  ]
  var spot = start
  for (fold, next) in steps {
    expect comet.fold(spot, :north) == fold
    spot = comet.step(spot, :north)
    expect spot.face == next
  }

  expect spot == start
}

test "two cubes have one surface if they share a side or an edge, but not a corner or nothing" {
  (x, y, z) = (each(-2..=2), each(-2..=2), each(-2..=2))
  comet = Comet { cubes: Set.of([Point { x: 0, y: 0, z: 0 }, Point { x, y, z }]) }
  expect comet.has_one_surface() == (x * x + y * y + z * z <= 2)
}

test "a hollow comet has a second surface inside, until a shaft opens it" {
  var comet = Comet.block(3, 3, 3)
  _ = comet.cubes.swap_remove(Point { x: 1, y: 1, z: 1 })
  expect not comet.has_one_surface()

  _ = comet.cubes.swap_remove(Point { x: 1, y: 1, z: 2 })
  expect comet.has_one_surface()
}

expect not Comet { cubes: Set() }.has_one_surface()
