import shading { vec2 }
import ./calendar { ticks_per_second }
import ./flight
import ./helpers { bite_once, eat_up, old_tree, sated_village, seat_owner, sit_at, unseat_owners }
import ./resting
import ../page/words
import ../rules/guarding { Tally }
import ../rules/ledger { FruitId }

test "a survey counts the bites inside a claim apart from those beyond it" {
  world = sated_village()
  border = Circle { ..world.claims.held[old_tree].circle, reach: 24 }
  whole_tree = world.orchard.trees[old_tree].tips.size * ledger.bites_per_fruit
  expect survey(world, border) == Survey { stock: whole_tree, at_edge: 0, beyond: 0 }
}

test "an owner that gives up while it's eating the last fruit goes on eating it" {
  var world = sated_village()
  fruit = copy world.orchard.sites[old_tree].fruit
  for other in fruit[1..] { eat_up(edit world, other) }
  _ = world.ledger.burn(old_tree, 5000)
  sit_at(edit world, old_tree, fruit[0])
  world.claims.note(old_tree, Tally { cost: 9000 })
  do_all(edit world, :end_of_tick)
  expect not world.claims.held.has(old_tree) and world.birds[old_tree].fruit() == fruit[0]
}

// ## Giving up on time

// A village that's this many ticks into a second, in which a tree has only this many bites left.
// They're on the fruit that's nearest to its middle, and the first of those is returned too.
fn village_with_stock(site: Size, bites: Size, ticks: Size) -> (World, FruitId) {
  var world = sated_village()
  for _ in 0..ticks { world.calendar.step() }
  center = world.orchard.sites[site].center
  inside_out = world.orchard.sites[site].fruit.sorted_by(
    fruit => center.squared_distance(world.ledger.fruit[fruit].point)
  )

  for fruit in reverse inside_out {
    while world.bites_at(site) > bites and world.ledger.fruit[fruit].bites > 0 {
      bite_once(edit world, fruit)
    }
  }

  (world, inside_out[0])
}

fn news_of_next_tick(edit world: World) -> List<Text> {
  world.step()
  world.events.filter_map(event => words.story_of(event, world)?.text)
}

// Has a bird sit at a fruit, so that it takes a bite in the next tick.
fn bite_next(edit world: World, id: BirdId, fruit: FruitId) {
  _ = world.ledger.burn(id, 5000)
  sit_at(edit world, id, fruit)
  world.birds[id].body.perched_ticks = feeding.ticks_per_bite - 1
}

// Sets the old tree's owner after a bird that's too far off to be caught or to take a bite.
fn start_long_chase(edit world: World, fruit: FruitId) {
  world.birds[20].body = flight.Body { at: vec2(190, 75) }
  world.birds[20].doing = :feeding(fruit)
  expect world.claims.start_chase(old_tree, 20)
  world.birds[old_tree].doing = :chasing
}

// Has the old tree's owner remember this as its oldest second, and leaves its border alone.
fn remember_from_long_ago(edit world: World, news: Tally) {
  world.claims.note(old_tree, news)
  for _ in 0..11 {
    expect world.claims.review(old_tree, Survey { stock: 2400, at_edge: 8, beyond: 0 }) == :hold
  }
}

// The old tree's owner thinks in the tick after this one.
const before_thinking = 17

test "an owner stays at a tie, and gives up after one more tick of chasing" {
  var (world, fruit) = village_with_stock(old_tree, 48, each(0..ticks_per_second))
  world.claims.note(old_tree, Tally { cost: 5000 })
  expect news_of_next_tick(edit world) == [] and balance(world, old_tree) == (5000, 5000)

  start_long_chase(edit world, fruit)
  expect news_of_next_tick(edit world)
    == ["Nona gives up the old tree after spending 5.1 bites to save 5."]
  expect not world.claims.held.has(old_tree)
}

test "an owner gives up even if it was just about to forget the cost" {
  var (world, fruit) = village_with_stock(old_tree, 48, before_thinking)
  remember_from_long_ago(edit world, Tally { cost: 5000 })
  start_long_chase(edit world, fruit)
  expect news_of_next_tick(edit world)
    == ["Nona gives up the old tree after spending 5.1 bites to save 5."]
}

test "one stolen bite ends a claim in that tick, whichever bird moves first" {
  (thief, ticks) = (each(0, 20), each(0..ticks_per_second))
  var (world, fruit) = village_with_stock(old_tree, 60, ticks)

  // The only birds that move before this owner are owners too, so one of them steps down.
  _ = world.claims.review(0, Survey { stock: 0, at_edge: 0, beyond: 0 })
  resting.rest(edit world, 0)
  world.claims.note(old_tree, Tally { cost: 4500 })
  bite_next(edit world, thief, fruit)
  expect news_of_next_tick(edit world)
    == ["Nona gives up the old tree after spending 4.5 bites to save 4."]
  expect not world.claims.held.has(old_tree)
}

test "the news has the sums as they stand once every bird has moved" {
  var (world, fruit) = village_with_stock(old_tree, 60, each(0..ticks_per_second))
  world.claims.note(old_tree, Tally { cost: 5000 })
  start_long_chase(edit world, fruit)
  other = world.orchard.sites[old_tree].fruit.first_where(
    other => other != fruit and world.ledger.fruit[other].bites > 0
  ) else panic("there are eight")
  bite_next(edit world, 21, other)
  expect news_of_next_tick(edit world)
    == ["Nona gives up the old tree after spending 5.1 bites to save 4."]
}

test "an owner gives up in the tick in which it forgets the chase that made guarding pay" {
  var (world, _) = village_with_stock(old_tree, 60, before_thinking - 1)
  remember_from_long_ago(edit world, Tally { repelled: 1 })
  world.claims.note(old_tree, Tally { cost: 6000 })
  expect news_of_next_tick(edit world) == [] and balance(world, old_tree) == (6000, 8000)
  expect news_of_next_tick(edit world)
    == ["Nona gives up the old tree after spending 6.0 bites to save 5."]
  expect not world.claims.held.has(old_tree)
}

test "an owner gives up in the tick in which it draws its border in past too much fruit" {
  var (world, _) = village_with_stock(old_tree, 720, before_thinking)
  unseat_owners(edit world)
  border = seat_owner(edit world, old_tree, old_tree, reach: 15)
  (_, saving) = balance(world, old_tree)
  world.claims.note(old_tree, Tally { cost: saving })
  world.step()
  left = survey(world, Circle { ..border, reach: 14 }).stock
  expect world.events == [:gave_up(old_tree, old_tree, saving, (3 + left / 24) * 1000)]
}

test "an owner that eats its last bite leaves in that tick" {
  var (world, fruit) = village_with_stock(0, 1, each(0..ticks_per_second))
  bite_next(edit world, 0, fruit)
  expect news_of_next_tick(edit world) == ["Karo has nothing left to guard."]
  expect not world.claims.held.has(0)
}
