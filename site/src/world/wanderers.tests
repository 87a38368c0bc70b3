import ./helpers { old_tree, run_for, sated_village }

fn drain(edit world: World, id: BirdId) { _ = world.ledger.burn(id, ledger.full_reserve) }

test "a wanderer at rest with nothing in reserve sets off within a second, and flies away" {
  var world = sated_village()
  drain(edit world, 20)
  _ = run_for(edit world, 1)
  expect world.birds[20].doing == :leaving and world.left_hungry.keys() == [20]

  while world.birds[20].is_here() and world.calendar.seconds() < 8 { world.step() }
  expect not world.birds[20].is_here()
}

test "a wanderer that runs out at night waits for the dawn" {
  var world = sated_village()
  while not world.calendar.is_night() { world.calendar.step() }
  drain(edit world, 20)
  while world.calendar.is_night() {
    expect world.birds[20].doing is :resting(_)
    world.step()
  }

  _ = run_for(edit world, 1)
  expect world.birds[20].doing == :leaving
}

test "a wanderer that runs out on its way to fruit stays to eat" {
  var world = sated_village()
  drain(edit world, 20)
  expect feeding.go_for_fruit(edit world, 20, fruit => fruit.site == old_tree)
  while world.ledger.reserves[20] == 0 and world.birds[20].doing is :feeding(_) { world.step() }
  expect world.ledger.reserves[20] == 1000 and world.left_hungry.is_empty()
}

test "a wanderer that runs out in a flock drops out of it, and goes for fruit alone" {
  var world = sated_village()
  flocks.join(edit world, 20, 0)
  drain(edit world, 20)
  _ = run_for(edit world, 1)
  expect world.birds[20].doing is :feeding(_) and world.flocks[0].members == []
}
