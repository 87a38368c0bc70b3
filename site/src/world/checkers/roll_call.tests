// Checks who comes and goes in each tick, that no bird goes hungry for long, and that the farewell
// tells it as it was.
import ./witness { Snapshot }
import ../calendar { ticks_per_second }
import ../village
import ../world { World }
import ../../page/words
import ../../rules/ledger { BirdId, bird_count }

// The lists count, for each bird, the ticks on end for which it has had nothing in reserve, and
// those for which it has also been at rest by day. `gone_hungry` has the name of each bird that has
// made up its mind to leave with nothing.
pub type RollCall {
  empty_ticks: List<Int> = List.filled(bird_count, 0),
  idle_ticks: List<Int> = List.filled(bird_count, 0),
  gone_hungry: Set<Text> = Set(),
}

pub fn RollCall.new() -> RollCall { RollCall {} }

pub fn RollCall.follow(edit self, before: Snapshot, world: World) {
  check_arrivals(before, world)
  check_departures(before, world)
  for id in leavers_in(before, world) {
    if world.ledger.reserves[id] == 0 and world.is_time_to_think(id) {
      @gone_hungry.add(words.name_of(id))
    }
  }

  for id, bird in world.birds {
    is_empty = world.ledger.reserves[id] == 0 and bird.doing is not :away | :leaving
    is_idle = is_empty and bird.doing is :resting(_) and not world.calendar.is_night()
    @empty_ticks[id] = if is_empty { @empty_ticks[id] + 1 } else { 0 }
    @idle_ticks[id] = if is_idle { @idle_ticks[id] + 1 } else { 0 }
    expect @idle_ticks[id] <= ticks_per_second

    // That's time for a night's sleep, a flight across the village and a scare or two.
    expect @empty_ticks[id] < 20 * ticks_per_second
  }
}

// Call this after the last tick of winter, which it follows with the first of spring.
pub fn RollCall.check_farewell(self, edit world: World) {
  present = birds_where(id => world.birds[id].doing is not :away | :leaving).map(words.name_of)
  world.step()
  thrushes = if present.size == 1 { "1 thrush" } else { "{present.size} thrushes" }
  hungry = "{@gone_hungry.size} had to leave hungry"
  returns = match present.count(name => @gone_hungry.has(name)) {
    0 => ""
    1 => " Of those, 1 was back by spring."
    back => " Of those, {back} were back by spring."
  }

  expect words.farewell_of(world)
    == "The village saw {thrushes} through to spring, and {hungry}.{returns}"
}

// A bird that's sent home just as it arrives is gone in the same tick.
fn leavers_in(before: Snapshot, world: World) -> List<BirdId> {
  birds_where(id => {
    world.birds[id].doing is :leaving | :away and before.birds[id].doing is not :leaving | :away
  })
}

fn staying(before: Snapshot) -> Int {
  before.birds.count(bird => bird.doing is not :away | :leaving)
}

// Energy comes into the village only with a new bird, and those come only for fruit to spare.
fn check_arrivals(before: Snapshot, world: World) {
  newcomers = birds_where(id => world.birds[id].is_here() and not before.birds[id].is_here())
  if newcomers.is_empty() {
    expect world.ledger.brought == before.ledger.brought
  } else {
    expect staying(before) + newcomers.size <= before.ledger.bites_left() / 10
    expect staying(before) + newcomers.size <= (if world.calendar.is_cold() { 84 } else { 48 })
  }
}

fn check_departures(before: Snapshot, world: World) {
  // No bird dies. One that's gone has flown out past the edge of the village.
  for id in birds_where(id => before.birds[id].is_here() and not world.birds[id].is_here()) {
    expect before.birds[id].doing == :leaving
      or not 0 <= before.birds[id].body.at.x <= village.width
    expect not 0 <= world.birds[id].body.at.x <= village.width
  }

  // A flock can break up and leave a bird at rest, earlier in the tick in which that bird sets off.
  leavers = leavers_in(before, world)
  for id in leavers {
    expect before.birds[id].doing is :resting(_) | :flocking(_)
    expect not before.claims.held.has(id) and not world.calendar.is_night()
  }

  expect world.left_hungry.has_all(before.left_hungry)
  for id in world.left_hungry.difference(before.left_hungry) {
    expect leavers.has(id) and world.ledger.reserves[id] == 0
  }

  // The only bird that leaves without being empty is one too many, after a cold snap.
  hungry = leavers.count(id => world.ledger.reserves[id] == 0 and world.left_hungry.has(id))
  if leavers.size > hungry {
    expect leavers.size == hungry + 1 and staying(before) > 48 and not world.calendar.is_cold()
  }
}

fn birds_where(is_wanted: fn(BirdId) -> Bool) -> List<BirdId> {
  var found = List<BirdId>()
  for id in 0..bird_count {
    if is_wanted(id) { found.push(id) }
  }

  found
}
