import ./event { Event }
import ./helpers {
  old_tree, run_for, sated_village, seat_owner, send_intruder, sit_at, unseat_owners,
}
import ./strings
import ../rules/ledger { FruitId }

test "an owner drives out a lone intruder, and remembers just the energy that it burned" {
  var world = sated_village()
  send_intruder(edit world, 20, old_tree)
  expect run_for(edit world, 5) == []
  recent = world.claims.held[old_tree].recent()
  expect recent.repelled == 1 and 0 < recent.cost
  expect world.ledger.reserves[old_tree] == 10_000 - 5 * 120 - recent.cost
  expect world.ledger.reserves[20] == 3000 - 5 * 120 + recent.stolen * bite_energy
}

test "while an owner chases one of a crowd the rest eat, until it gives up" {
  var world = sated_village()
  for id in 20..36 { send_intruder(edit world, id, old_tree) }
  var events = List<Event>()
  while events.is_empty() and world.calendar.seconds() < 10 { events = run_for(edit world, 1) }
  [:gave_up(owner, site, cost, saving)] = events[..] else panic("it held on")
  expect owner == old_tree and site == old_tree and cost > saving
  expect not world.claims.held.has(old_tree)
}

test "once the feast is over a bird stakes a small claim, which grows to cover the tree" {
  var world = sated_village()
  for id in 20..36 { send_intruder(edit world, id, old_tree) }
  events = run_for(edit world, 32)
  expect events.any(event => event is :staked(_, site) and site == old_tree)

  owner = world.claims.owner_of(world.orchard.sites[old_tree].center) else panic("it's vacant")
  expect world.claims.held[owner].circle.reach > 12
}

test "an owner leaves alone a far-off bird that has only just set its heart on the fruit" {
  var world = sated_village()
  world.birds[20].body = flight.Body { at: vec2(190, 75), perched_ticks: 500 }
  world.birds[20].doing = :feeding(world.orchard.sites[old_tree].fruit[0])
  world.step()
  expect world.claims.held[old_tree].quarry is none
}

test "a second of chasing costs 780, or 1,500 in the cold" {
  (is_cold, cost) = each((false, 780), (true, 1500))
  var world = sated_village()
  if is_cold { world.calendar.bring_cold_snap() }
  send_intruder(edit world, 20, old_tree)
  while world.claims.held[old_tree].quarry is none { world.step() }
  world.step()
  expect world.claims.held[old_tree].recent().cost * ticks_per_second == cost
}

test "an owner with less than a bite in reserve eats before it fights" {
  var world = sated_village()
  _ = world.ledger.burn(old_tree, 10_000)
  send_intruder(edit world, 20, old_tree)
  while world.claims.held[old_tree].quarry is none and world.calendar.seconds() < 6 { world.step() }
  expect world.claims.held[old_tree].quarry == 20 and world.ledger.reserves[old_tree] >= bite_energy
}

test "a cold snap at the very start empties the old tree's owner, and she stays to eat" {
  var world = World(1), empty_ticks = 0, empty_as_owner = 0, meals_when_empty = 0
  world.calendar.bring_cold_snap()
  for _ in 0..24 * ticks_per_second {
    was_empty = world.ledger.reserves[old_tree] == 0
    world.step()
    expect world.birds[old_tree].doing is not :leaving | :away
    if world.ledger.reserves[old_tree] == 0 {
      empty_ticks += 1
      if world.claims.held.has(old_tree) { empty_as_owner += 1 }
    } else if was_empty {
      meals_when_empty += 1
    }
  }

  expect empty_ticks / ticks_per_second == 6 and empty_as_owner > 0 and meals_when_empty > 0
}

test "an owner that runs out partway breaks off its chase, and gets no credit for it" {
  var world = sated_village()
  send_intruder(edit world, 20, old_tree)
  while world.claims.held[old_tree].quarry is none { world.step() }
  _ = world.ledger.burn(old_tree, world.ledger.reserves[old_tree] - 30)

  // That's enough for two ticks, each of 13 for the chase and 2 for staying warm.
  for _ in 0..3 { world.step() }
  expect world.claims.held[old_tree].quarry is none
  expect world.claims.held[old_tree].recent() == Tally { cost: 26, stolen: world.ledger.eaten }
  expect world.birds[20].doing is :feeding(_)
}

test "a string's owner notices a thief on the far side of a tree's fruit that it has taken in" {
  var world = sated_village()
  expect strings.hang(edit world, vec2(149, 89))
  unseat_owners(edit world)
  (border, fruit) = (seat_owner(edit world, 21, 7, reach: 22), FruitId(288))
  expect border.contains(world.ledger.fruit[fruit].point)
  sit_at(edit world, 20, fruit)
  expect find_intruder(world, 21) == 20
}

test "an owner notices a thief at any fruit that's just inside its border, on any side" {
  var world = sated_village()
  expect strings.hang(edit world, vec2(96, 105))
  reach = each(6, 15, 24)
  for number, fruit in copy world.ledger.fruit {
    sit_at(edit world, 20, FruitId(number))
    for turn in 0..48 {
      center = place_of(fruit.point) + shading.direction(F32(turn) * 0.131) * (F32(reach) - 0.3)
      unseat_owners(edit world)
      border = seat_owner(edit world, 21, 7, reach, center: orchard.point_of(center))
      expect (find_intruder(world, 21) == 20) == border.contains(fruit.point)
    }
  }
}
