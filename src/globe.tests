fn name_of(face: Face) -> Label {
  "{if face.up.name.starts_with("plus") { "+" } else { "-" }}{face.up.name.last_bytes(1)}"
}

fn with_cube(take comet: Comet, x: Int, y: Int, z: Int) -> Comet {
  comet.cubes.add(Point { x, y, z })
  comet
}

test "a lone cube shows three faces in each hemisphere" {
  expect draw(Comet.block(1, 1, 1), name_of) == [
    `  ____          ____`,
    ` /\ +z\        /\ -y\`,
    `/+x\___\      /-x\___\`,
    `\  /+y /      \  /-z /`,
    ` \/___/        \/___/`,
  ]
}

test "a stair hides nothing, but a pillar hides the ground behind it" {
  expect shows_everything(Comet.block(2, 3, 4))
  expect shows_everything(with_cube(Comet.block(1, 2, 1), 0, 0, 1))
  expect not shows_everything(with_cube(Comet.block(3, 3, 1), 1, 1, 1))
}
