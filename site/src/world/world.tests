import ./helpers { run_for }

test "hungry birds find the fruit" {
  var world = World(1)
  _ = run_for(edit world, 60)
  expect world.ledger.eaten > 100
  expect migration.birds_here(world) == migration.usual_birds
}

test "left alone, claims fall and form again all winter, and the fruit just lasts" {
  set_time_limit(120s)
  var world = World(each(1, 2, 3))
  at_first = world.ledger.fruit.sum()
  for _ in 0..4 {
    events = run_for(edit world, 120)
    expect events.count(event => event is :gave_up(_, _, _, _)) >= 3
    expect events.count(event => event is :staked(_, _)) >= 3
  }

  expect 0 < world.ledger.fruit.sum() < at_first / 4
  expect world.saw_spring >= 40 and world.left_hungry < 10

  _ = run_for(edit world, 26)
  expect world.claims.held.is_empty() and migration.birds_here(world) == 0
}

test "a cold snap brings a crowd that breaks most of the claims, and they form again afterward" {
  var world = World(each(1, 2, 3))
  world.calendar.bring_cold_snap()
  _ = run_for(edit world, 18)
  expect migration.birds_here(world) > 75 and world.claims.held.size <= 3

  _ = run_for(edit world, 72)
  expect world.claims.held.size >= 4 and migration.birds_here(world) <= 50
}
