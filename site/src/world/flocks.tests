import ./helpers { old_tree, run_for, sated_village }

// A flock of this many hungry birds, which has its eye on the old tree.
fn village_with_flock(birds: Size) -> World {
  var world = sated_village()
  for id in 20..20 + birds {
    _ = world.ledger.burn(id, 6000)
    join(edit world, id, 0)
  }

  world.flocks[0].target = old_tree
  world
}

test "a flock that's one bird short sits on the wire, and doesn't raid" {
  var world = village_with_flock(14)
  expect run_for(edit world, 7) == []
  expect world.flocks[0].needed == 15
  for rank, id in world.flocks[0].members {
    expect (world.birds[id].body.at - world.flocks[0].seat(rank)).length() < 3
  }
}

test "with one more bird it raids, and the owner is overwhelmed" {
  var world = village_with_flock(15)
  events = run_for(edit world, 20)
  expect events.first() == :raided(old_tree, old_tree, 15)
  expect events.any(event => event is :gave_up(owner, _, _, _) and owner == old_tree)
}

test "a flock that has waited a while takes off and roams" {
  var world = village_with_flock(4)
  _ = run_for(edit world, 11)
  expect world.flocks[0].plan is :roaming(_)
  expect every id in 20..24 { not world.birds[id].body.is_perched() }
}
