import ./helpers { old_tree, sated_village }
import ./wanderers

test "a wanderer sees that an owner is busy only while it's chasing" {
  var world = sated_village()
  expect not prospect(world, 20, old_tree, 0).is_owner_busy
  expect world.claims.start_chase(old_tree, 21)
  expect prospect(world, 20, old_tree, 0).is_owner_busy
}

test "being chased off costs a bird its nerve, and a full meal restores it" {
  var world = sated_village()
  at_first = nerve_of(world, 20)
  world.birds[20].doing = :fleeing(world.birds[20].body.at, old_tree)
  wanderers.step(edit world, 20)
  expect nerve_of(world, 20) < at_first
  feeding.eat_at_site_or_rest(edit world, 20, old_tree)
  expect nerve_of(world, 20) == at_first
}
