import ./checkers/raids { check_raids }
import ./checkers/roll_call { RollCall }
import ./checkers/witness { Sight, Snapshot, Witness }
import ./helpers { run_for }
import ./strings
import ./village

test "hungry birds find the fruit" {
  var world = World(1)
  _ = run_for(edit world, 60)
  expect world.ledger.eaten > 100
  expect migration.birds_here(world) == migration.usual_birds
}

test "left alone, claims fall and form again all winter, and the fruit just lasts" {
  set_time_limit(120s)
  var world = World(each(1, 2, 3))
  at_first = world.ledger.bites_left()
  for _ in 0..4 {
    events = run_for(edit world, 120)
    expect events.count(event => event is :gave_up(_, _, _, _)) >= 3
    expect events.count(event => event is :staked(_, _)) >= 3
  }

  expect 0 < world.ledger.bites_left() < at_first / 4
  expect world.saw_spring.size >= 40 and world.left_hungry.size < 10

  _ = run_for(edit world, 26)
  expect world.claims.held.is_empty() and migration.birds_here(world) == 0
}

test "a cold snap brings a crowd that breaks most of the claims, and they form again afterward" {
  var world = World(each(1, 2, 3))
  world.calendar.bring_cold_snap()
  _ = run_for(edit world, 18)
  expect migration.birds_here(world) > 75 and world.claims.held.size <= 3

  _ = run_for(edit world, 72)
  expect world.claims.held.size >= 4 and migration.birds_here(world) <= 50
}

test "birds that have eaten everything leave hungry, and a string brings some back" {
  var world = World(1)
  for _ in 0..8 {
    world.calendar.bring_cold_snap()
    _ = run_for(edit world, 25)
  }

  _ = run_for(edit world, 100)
  expect migration.birds_here(world) == 0 and world.left_hungry.size >= migration.usual_birds

  expect strings.hang(edit world, vec2(120, 42))
  _ = run_for(edit world, 50)
  expect world.bites_at(7) < 96
}

type Meddling = wait | cold_snap | hang(x: u8, y: u8) | take_down(choice: u8)

test "the rules hold at every tick, whatever the viewer does" (seed: u8, moves: [Meddling; 6]) {
  set_time_limit(300s)
  var world = World(seed), onlooker = Witness(world), roll = RollCall()
  for move in moves {
    match move {
      :wait => {}
      :cold_snap => world.calendar.bring_cold_snap()
      :hang(x, y) => _ = strings.hang(edit world, vec2(F32(x), F32(y) / 2))
      :take_down(choice) => take_one_down(edit world, edit onlooker, choice)
    }

    for _ in 0..6 * ticks_per_second { step_and_check(edit world, edit onlooker, edit roll) }
  }
}

test "the rules hold through a whole winter of strings and snaps" {
  set_time_limit(300s)
  check_winter(each(1..7))
}

test "the rules hold through a whole winter in which strings are taken down" {
  set_time_limit(300s)
  check_winter(each(1..4), takes_down: true)
}

fn take_one_down(edit world: World, edit onlooker: Witness, choice: Int) {
  (up, before) = (strings.still_up(world), Snapshot(world))
  if up.is_empty() { return }
  expect strings.take_down(edit world, up[choice % up.size])
  onlooker.follow_taking_down(world)

  // No bird stirs but an owner that has given up.
  for id, was in before.birds {
    expect world.birds[id] == was or (before.claims.held.has(id) and not world.claims.held.has(id))
  }
}

fn check_winter(seed: Int, takes_down: Bool = false) {
  var world = World(seed), viewer = Dice(-seed), onlooker = Witness(world), roll = RollCall()
  for _ in 1..calendar.winter_ticks {
    if viewer.one_in(6000) { world.calendar.bring_cold_snap() }
    if viewer.one_in(400) {
      _ = strings.hang(edit world, vec2(100, 60) + viewer.within(110))
    }

    if takes_down and viewer.one_in(600) {
      take_one_down(edit world, edit onlooker, viewer.below(1000))
    }

    step_and_check(edit world, edit onlooker, edit roll)
  }

  roll.check_farewell(edit world)
  expect Sight.all.filter(sight => not onlooker.sights.has(sight)) == []
}

fn step_and_check(edit world: World, edit onlooker: Witness, edit roll: RollCall) {
  before = Snapshot(world)
  world.step()
  onlooker.follow(before, world)
  roll.follow(before, world)
  check_raids(before, world, onlooker)
  check_chases(world, before.claims)
  check_giving_up(world, before.claims)
  check_birds(world)
  if world.calendar.ticks % 20 == 0 { check_perches(before, world) }
  expect world.ledger.eaten - before.ledger.eaten == world.events.count(event => event is :bit(_))
}

// Only a bird that's being chased takes fright, and no owner goes straight from one to another.
fn check_chases(world: World, before: Claims) {
  for event in world.events {
    if event is :frightened(bird) { expect before.held.any((_, held) => held.quarry == bird) }
  }

  for owner, held in world.claims.held {
    expect (held.quarry is not none) == (world.birds[owner].doing == :chasing)
    if before.held.get(owner)?.quarry is some(was) and held.quarry is some(now) {
      expect was == now
    }
  }
}

// A claim ends only for one of the two reasons.
fn check_giving_up(world: World, before: Claims) {
  for owner, _ in before.held {
    if world.claims.held.has(owner) { continue }
    expect world.events.any(event => match event {
      :gave_up(bird, _, cost, saving) => bird == owner and cost > saving
      :stripped(bird, _) => bird == owner
      else => false
    })
  }
}

fn check_birds(world: World) {
  meals = world.birds.filter_map(bird => bird.fruit())
  expect Set.of(meals).size == meals.size
  for id, bird in world.birds {
    expect (bird.body.at - vec2(100, 60)).length() < 260
    expect world.flocks.count(flock => flock.members.has(id))
      == (if bird.doing is :flocking(_) { 1 } else { 0 })
  }
}

// A bird that's sitting still is on the snow, a roof, the wire, a tree or a string that's still up.
fn check_perches(before: Snapshot, world: World) {
  sites_up = Set.of(before.ledger.fruit.filter(fruit => fruit.bites > 0).map(fruit => fruit.site))
  twigs =
    before.ledger.fruit.filter(fruit => fruit.site < village.plots.size or sites_up.has(fruit.site))
  for id, bird in world.birds {
    if not bird.body.is_perched() or bird.doing != before.birds[id].doing { continue }
    at = bird.body.at
    expect village.is_open_snow(at)
      or village.houses.any(house => is_on_roof(at, house))
      or (at.y - village.wire_y(at.x)).abs() < 0.1
      or twigs.any(fruit => (fruit.stalk - at).length() < 2.8)
  }
}

fn is_on_roof(at: Vec2, house: village.House) -> Bool {
  scaled = (at - house.foot) / house.size
  scaled.x.abs() < village.ridge_half_width and (scaled.y + village.ridge_height).abs() < 0.01
}

// The bites eaten, the energy burned, the strings hung and the next throw of the dice. A change to
// any tick would move these.
fn fingerprint_of_winter(seed: Int) -> (Int, Int, Int, Int) {
  var world = World(seed), viewer = Dice(-seed)
  for _ in 0..calendar.winter_ticks {
    if viewer.one_in(6000) { world.calendar.bring_cold_snap() }
    if viewer.one_in(400) {
      _ = strings.hang(edit world, vec2(100, 60) + viewer.within(110))
    }

    world.step()
  }

  hung = world.orchard.sites.size - village.plots.size
  (world.ledger.eaten, world.ledger.burned, hung, world.dice.below(1_000_000))
}

test "two winters of strings and snaps end with just the figures that are recorded here" {
  set_time_limit(120s)
  expect fingerprint_of_winter(1) == (5106, 5_100_485, 24, 304_947)
  expect fingerprint_of_winter(2) == (4875, 4_942_284, 24, 853_717)
}
