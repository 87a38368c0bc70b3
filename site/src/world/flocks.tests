import ./helpers { eat_up, old_tree, run_for, sated_village, seat_owner, strip, unseat_owners }
import ./strings
import ../page/words
import ../rules/circle { Reach }

// A flock of this many hungry birds, which has its eye on the old tree.
fn village_with_flock(birds: Size) -> World {
  var world = sated_village()
  for id in 20..20 + birds {
    _ = world.ledger.burn(id, 6000)
    join(edit world, id, 0)
  }

  world.flocks[0].target = old_tree
  world
}

test "a flock that's one bird short sits on the wire, and doesn't raid" {
  var world = village_with_flock(14)
  expect run_for(edit world, 7) == []
  expect world.flocks[0].needed == 15
  for rank, id in world.flocks[0].members {
    expect (world.birds[id].body.at - world.flocks[0].seat(rank)).length() < 3
  }
}

test "a flock that has just enough birds raids, and the owner is overwhelmed" {
  var world = village_with_flock(15)
  events = run_for(edit world, 20)
  expect events.first() == :raided(old_tree, old_tree, 15)
  expect events.any(event => event is :gave_up(owner, _, _, _) and owner == old_tree)
}

test "a flock that has waited a while takes off and roams" {
  var world = village_with_flock(4)
  _ = run_for(edit world, 11)
  expect world.flocks[0].plan is :roaming(_)
  expect every id in 20..24 { not world.birds[id].body.is_perched() }
}

// The lane tree's owner is the only one, and has stretched its border to take in a string.
fn stretch_lane_tree(edit world: World, reach: Reach) {
  unseat_owners(edit world)
  expect strings.hang(edit world, vec2(69, 55))
  _ = seat_owner(edit world, 1, 1, reach)
}

test "a flock breaks an owner whose tree is bare, and whose fruit is all on a string" {
  var world = village_with_flock(10)
  stretch_lane_tree(edit world, 24)
  strip(edit world, 1)
  world.flocks[0].target = 1
  (world.flocks[0].plan, world.flocks[0].lead.at) = (:advancing, vec2(49, 30))
  events = run_for(edit world, 8)
  expect events.has(:raided(1, 1, 10))
  expect events.any(event => event is :gave_up(1, _, _, _))
}

test "a flock doesn't count a neighbor's share of a string as unguarded" {
  var world = village_with_flock(3)
  stretch_lane_tree(edit world, 20)
  for site in [0, 2, 3, 4, 5, 6] { strip(edit world, site) }
  flock = Flock { ..world.flocks[0], lead: Body { at: vec2(69, 40) } }
  expect world.owner_at(7) is none and unguarded_site_near(world, flock) == 7

  for fruit in copy world.orchard.sites[7].fruit {
    if world.claims.owner_of(world.ledger.fruit[fruit].point) is none { eat_up(edit world, fruit) }
  }

  expect world.bites_at(7) == 32 and unguarded_site_near(world, flock) is none
}

test "a flock that turns to a weaker owner needs fewer birds at once" {
  var world = village_with_flock(4)
  for _ in 0..11 * ticks_per_second {
    if world.flocks[0].target != old_tree { break }
    world.step()
  }

  expect world.flocks[0].target != old_tree and world.flocks[0].needed < 15
}

// Five birds come down on Rita at the mill tree. Her claim has this many fruit, and another bird is
// at the first. The rest of the tree's fruit is outside it, and is either left there or eaten.
fn news_of_raid_on_rita(fruit_in_claim: Size, is_rest_eaten: Bool) -> List<Text> {
  var world = village_with_flock(5)
  rita = 44
  unseat_owners(edit world)
  border = seat_owner(edit world, rita, 0, reach: 9)

  on_tree = copy world.orchard.sites[0].fruit
  inside = on_tree.filter(fruit => border.contains(world.ledger.fruit[fruit].point))
  for fruit in on_tree {
    if inside[fruit_in_claim..].has(fruit) or (is_rest_eaten and not inside.has(fruit)) {
      eat_up(edit world, fruit)
    }
  }

  world.birds[30].doing = :feeding(inside[0])
  world.flocks[0].target = 0
  (world.flocks[0].plan, world.flocks[0].lead.at) = (:advancing, vec2(153, 40))
  world.step()
  world.events.filter_map(event => words.story_of(event, world)?.text)
}

test "a flock that finds no free fruit in a claim isn't said to fall on its owner" {
  expect news_of_raid_on_rita(1, is_rest_eaten: each(true, false))
    == ["A flock of 5 finds no room at the mill tree."]
}

test "one free fruit is enough for a raid" {
  expect news_of_raid_on_rita(2, is_rest_eaten: each(true, false))
    == ["A flock of 5 falls on Rita at the mill tree."]
}
