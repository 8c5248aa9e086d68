import ./space { Point }

// Stands on top of a cube with its legs down and its camera to the north.
fn upright(x: Int, y: Int) -> Lander {
  Lander {
    spot: Spot(Face { cube: Point { x, y, z: 0 }, up: :plus_z }, :plus_y),
    orientation: Orientation(:minus_z, :plus_y),
  }
}

// Counts the orientations in which hops can bring the lander back to its first square.
fn orientations_at_home(comet: Comet, start: Lander, may_land: fn(Face) -> Bool) -> Int {
  var seen = Set.of([start]), waiting: List<Lander> = [start], at_home = Set<Orientation>()
  while waiting.pop() is some(lander) {
    if lander.spot.face == start.spot.face { at_home.add(lander.orientation) }
    for direction in Direction.all {
      for bounce in 1..=3 {
        next = lander.hop(comet, direction, bounce)
        if may_land(next.spot.face) and not seen.has(next) {
          seen.add(next)
          waiting.push(next)
        }
      }
    }
  }

  at_home.size
}

test "on flat ground, a hop makes a quarter turn for each square" {
  (bounce, side) = each((1, Side.camera), (2, Side.antenna), (3, Side.battery))
  landed = upright(0, 0).hop(Comet.block(1, 4, 1), :north, bounce)
  expect landed.spot == upright(0, bounce).spot
  expect landed.side_down() == side
}

test "a ledge keeps the same side down, and a wall meets the top" {
  var comet = Comet.block(1, 2, 1)
  comet.cubes.add(Point { x: 0, y: 1, z: 1 })
  expect upright(0, 0).hop(comet, :south, 1).side_down() == :legs
  expect upright(0, 0).hop(comet, :north, 1).side_down() == :antenna
}

// It meets the second cube's side with its top, and then two ledges keep that side down.
test "a hop climbs a cube that touches its own along an edge alone" {
  upper = Point { x: 0, y: 1, z: 1 }
  comet = Comet { cubes: Set.of([Point { x: 0, y: 0, z: 0 }, upper]) }
  (bounce, up) = each((1, Axis.minus_y), (2, Axis.plus_z), (3, Axis.plus_y))
  landed = upright(0, 0).hop(comet, :north, bounce)
  expect landed.spot.face == Face { cube: upper, up }
  expect landed.side_down() == :antenna
}

test "every hop turns the lander over in space" {
  var comet = Comet.block(2, 2, 1)
  comet.cubes.add(Point { x: 0, y: 1, z: 1 })
  start = upright(each(0, 1), 0)
  landed = start.hop(comet, each(Direction.all), each(1, 2, 3))
  expect landed.orientation.legs != start.orientation.legs
}

test "flat ground gives 12 orientations on a square, and corners give all 24" {
  plain = Comet.block(7, 7, 1)
  expect orientations_at_home(plain, upright(3, 3), face => face.up == :plus_z) == 12
  expect orientations_at_home(plain, upright(3, 3), _ => true) == 24
}

test "the lander tips towards the chosen side, or north twice if that's on top" {
  (down, north, east) = each(
    (Side.legs, Side.camera, Side.drill),
    (Side.camera, Side.antenna, Side.drill),
    (Side.drill, Side.camera, Side.antenna),
    (Side.battery, Side.legs, Side.drill),
    (Side.anchor, Side.camera, Side.legs),
    (Side.antenna, Side.battery, Side.drill),
  )
  tipped = upright(0, 0).tipped_onto(down)
  expect tipped.spot == upright(0, 0).spot
  expect tipped.side_down() == down
  expect tipped.side_toward(:north) == north and tipped.side_toward(:east) == east
}
