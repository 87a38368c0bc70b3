import ./helpers { run_for }

test "hungry birds find the fruit" {
  var world = World(1)
  _ = run_for(edit world, 60)
  expect world.ledger.eaten > 100
  expect migration.birds_here(world) == migration.usual_birds
}
