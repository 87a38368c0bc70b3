fn run_for(edit world: World, seconds: Int) {
  for _ in 0..seconds * ticks_per_second { world.step() }
}

test "hungry birds find the fruit, and nobody has to leave" {
  var world = World(1)
  run_for(edit world, 60)
  expect world.ledger.eaten > 200
  expect migration.birds_here(world) == migration.usual_birds
}
