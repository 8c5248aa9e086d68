import ./samples { flown, slab, top }

test "the journey numbers each landing, and dots the squares between" {
  path = path_marks(flown(slab(top(1, 4), [], [3, 1, 1]), [:north, :east]))
  expect [top(1, 0), top(1, 1), top(1, 2), top(1, 3), top(2, 3)].map(face => path[face].symbol())
    == ["0", ".", ".", "1", "@"]
}

test "flying over an earlier landing leaves its number on the map" {
  path = path_marks(flown(slab(top(1, 4), [], [3, 2, 2]), [:north, :south, :south]))
  expect [top(1, 0), top(1, 1), top(1, 2), top(1, 3)].map(face => path[face].symbol())
    == ["0", "2", ".", "1"]
}
