import ./flocks
import ./helpers {
  bite_once, eat_up, run_for, sated_village, send_intruder, send_wanderers_away, strip,
}

fn last_center(world: World) -> Vec2 {
  place_of(world.orchard.sites[world.orchard.sites.size - 1].center)
}

test "a string adds twelve whole fruit where it's asked for, and a bird claims it" {
  var world = sated_village()
  before = world.ledger.bites_left()
  expect hang(edit world, vec2(96, 97)) and last_center(world) == vec2(96, 97)
  expect world.ledger.bites_left() == before + 96
  expect run_for(edit world, 4).any(event => event is :staked(_, 7))
}

test "wherever they're asked for, eight strings fit in the village, and no more" (x: i16, y: i16) {
  var world = World(1)
  for _ in 0..most_strings {
    expect hang(edit world, vec2(F32(x), F32(y)))
    at = last_center(world)
    expect 0 < at.x < village.width and village.wire_y(at.x) < at.y < village.height
  }

  expect not hang(edit world, vec2(96, 97))
}

test "an owner expands to take in a string that's hung beside its tree" {
  var world = sated_village()
  send_wanderers_away(edit world)
  _ = run_for(edit world, 5)
  expect world.claims.held[1].circle.reach <= 14

  expect hang(edit world, vec2(69, 55))
  _ = run_for(edit world, 10)
  expect world.owner_at(7) == 1
}

test "a string is up until its last bite is eaten" {
  var world = sated_village()
  expect hang(edit world, vec2(96, 97))
  for bite in 0..96 {
    expect still_up(world) == [7]
    bite_once(edit world, world.orchard.sites[7].fruit[bite / 8])
  }

  expect still_up(world) == []
}

test "an owner keeps its staked site when a new string is hung just where its own used to be" {
  var world = sated_village()
  expect hang(edit world, vec2(96, 97))
  _ = run_for(edit world, 4)
  owner = world.owner_at(7) else panic("nobody claimed it")
  strip(edit world, 7)
  expect hang(edit world, vec2(96, 97)) and last_center(world) == vec2(96, 97)
  expect world.staked_site_of(owner) == 7
}

test "an owner doesn't go on sitting on a string that's been eaten bare or taken down" {
  var world = sated_village()
  send_wanderers_away(edit world)
  expect hang(edit world, vec2(49, 30))
  for _ in 0..60 {
    _ = run_for(edit world, 1)
    body = world.birds[1].body
    if body.is_perched() and body.distance_to(last_center(world)) < 6 { break }
  }

  expect world.birds[1].doing is :watching(_, _)
  expect world.birds[1].body.distance_to(last_center(world)) < 6
  if each(false, true) { expect take_down(edit world, 7) } else { strip(edit world, 7) }
  _ = run_for(edit world, 1)
  expect world.birds[1].body.distance_to(last_center(world)) > 6
}

test "taking a string down removes what's left on it, and makes room for a whole one" {
  var world = World(1)
  on_trees = world.ledger.bites_left()
  for _ in 0..most_strings { expect hang(edit world, vec2(96, 97)) }
  eat_up(edit world, world.orchard.sites[9].fruit[0])
  expect take_down(edit world, 9) and still_up(world) == [7, 8, 10, 11, 12, 13, 14]
  expect world.ledger.bites_left() == on_trees + 7 * 96 and world.ledger.taken == 88

  expect hang(edit world, vec2(96, 97)) and not hang(edit world, vec2(96, 97))
  expect world.bites_at(15) == 96 and world.bites_at(9) == 0
}

test "a tree can't be taken down, nor a string that isn't up, nor any in spring" {
  var world = World(1)
  for _ in 0..3 { expect hang(edit world, vec2(96, 97)) }
  strip(edit world, 7)
  expect take_down(edit world, 8)
  site = each(0..11)
  while site == 9 and not world.calendar.is_spring() { world.calendar.step() }
  before = copy world
  expect not take_down(edit world, site) and world == before
}

test "the string to go is the watched owner's while that's up, and otherwise the newest" {
  var world = sated_village()
  expect next_to_take_down(world, none) is none and next_to_take_down(world, 0) is none
  expect hang(edit world, vec2(96, 97))
  _ = run_for(edit world, 4)
  owner = world.owner_at(7) else panic("nobody claimed it")
  for x in [F32(30), 120, 170] { expect hang(edit world, vec2(x, 42)) }
  strip(edit world, 10)
  expect next_to_take_down(world, owner) == 7
  expect next_to_take_down(world, none) == 9
  expect next_to_take_down(world, 0) == 9 and next_to_take_down(world, 20) == 9

  expect take_down(edit world, 7) and world.staked_site_of(owner) is none
  expect next_to_take_down(world, owner) == 9
  while not world.calendar.is_spring() { world.calendar.step() }
  expect next_to_take_down(world, owner) is none
}

test "a tree's owner that has taken in a string keeps its tree when the string goes" {
  var world = sated_village()
  send_wanderers_away(edit world)
  expect hang(edit world, vec2(69, 55))
  _ = run_for(edit world, 15)
  expect hang(edit world, vec2(96, 97))
  expect world.owner_at(7) == 1 and next_to_take_down(world, 1) == 8

  expect take_down(edit world, 7)
  expect run_for(edit world, 10).all(event => event is :staked(_, 8))
    and world.staked_site_of(1) == 1
}

test "when a string goes, its owner gives up at once, and no bird gets another bite" {
  var world = sated_village()
  expect hang(edit world, vec2(96, 97))
  _ = run_for(edit world, 4)
  owner = world.owner_at(7) else panic("nobody claimed it")
  thieves = [BirdId(60), 61, 62]
  for id in thieves { send_intruder(edit world, id, 7) }
  while not thieves.any(id => world.birds[id].body.perched_ticks == 53) { world.step() }

  expect take_down(edit world, 7) and world.events == [:stripped(owner, 7)]
  world.step()
  expect world.events == []
  expect (thieves[..] + [owner]).all(id => world.birds[id].doing is :resting(_) | :fleeing(_, _))
}

test "birds that were on their way to claim or raid a string find nothing there" {
  var world = sated_village()
  expect hang(edit world, vec2(96, 97))
  for id in 20..26 {
    _ = world.ledger.burn(id, 2000)
    flocks.join(edit world, id, 0)
  }

  world.flocks[0].target = 7
  (world.flocks[0].plan, world.flocks[0].lead.at) = (:advancing, vec2(96, 40))
  expect world.birds.any(bird => bird.doing == :settling(7)) and take_down(edit world, 7)
  expect run_for(edit world, 5) == []
  expect not world.birds.any(bird => bird.doing is :settling(_) | :flocking(_))
}
