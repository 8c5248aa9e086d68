test "no commands crash the game or overflow 80 columns" (orders: List<Command>) {
  var game = Game(1)
  for order in orders.first_items(12) {
    expect game.obey(order).lines().all(line => line.size < 80)
  }
}

test "an ending after several hops fits in 80 columns" {
  var game = Game(2)
  expect game.obey(:hops([:east, :east, :east, :west])).lines().all(line => line.size < 80)
}
