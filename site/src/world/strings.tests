import ./helpers { run_for, sated_village, strip }

fn last_center(world: World) -> Vec2 {
  place_of(world.orchard.sites[world.orchard.sites.size - 1].center)
}

test "a string adds twelve whole fruit where it's asked for, and a bird claims it" {
  var world = sated_village()
  before = world.ledger.bites_left()
  expect hang(edit world, vec2(96, 97)) and last_center(world) == vec2(96, 97)
  expect world.ledger.bites_left() == before + 96
  expect run_for(edit world, 4).any(event => event is :staked(_, 7))
}

test "wherever they're asked for, eight strings fit in the village, and no more" (x: i16, y: i16) {
  var world = World(1)
  for _ in 0..most_strings {
    expect hang(edit world, vec2(F32(x), F32(y)))
    at = last_center(world)
    expect 0 < at.x < village.width and village.wire_y(at.x) < at.y < village.height
  }

  expect not hang(edit world, vec2(96, 97))
}

test "an owner expands to take in a string that's hung beside its tree" {
  var world = sated_village()
  for id in 7..world.birds.size { world.birds[id].doing = :away }
  _ = run_for(edit world, 5)
  expect world.claims.held[1].circle.reach <= 14

  expect hang(edit world, vec2(69, 55))
  _ = run_for(edit world, 10)
  expect world.owner_at(7) == 1
}

test "a string is taken down once it's eaten" {
  var world = sated_village()
  expect hang(edit world, vec2(96, 97))
  for bite in 0..96 {
    expect still_up(world) == [7]
    _ = world.ledger.burn(20, 1000)
    expect world.ledger.bite(20, world.orchard.sites[7].fruit[bite / 8])
  }

  expect still_up(world) == []
}

test "an owner keeps its home when a new string is hung just where its own used to be" {
  var world = sated_village()
  expect hang(edit world, vec2(96, 97))
  _ = run_for(edit world, 4)
  owner = world.owner_at(7) else panic("nobody claimed it")
  strip(edit world, 7)
  expect hang(edit world, vec2(96, 97)) and last_center(world) == vec2(96, 97)
  expect world.home_of(owner) == 7
}

test "an owner doesn't go on sitting on a string that's been taken down" {
  var world = sated_village()
  for id in 7..world.birds.size { world.birds[id].doing = :away }
  expect hang(edit world, vec2(49, 30))
  for _ in 0..60 {
    _ = run_for(edit world, 1)
    body = world.birds[1].body
    if body.is_perched() and body.distance_to(last_center(world)) < 6 { break }
  }

  expect world.birds[1].doing is :watching(_, _)
  expect world.birds[1].body.distance_to(last_center(world)) < 6
  strip(edit world, 7)
  _ = run_for(edit world, 1)
  expect world.birds[1].body.distance_to(last_center(world)) > 6
}
