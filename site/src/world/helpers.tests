// Scenes for the tests to start from.
import ./bird { Bird }
import ./calendar { ticks_per_second }
import ./event { Event }
import ./flight { Body }
import ./orchard
import ./wanderers
import ./world { World }
import ../rules/ledger { BirdId, FruitId }

// The first owners have the numbers of their trees.
pub const old_tree = 6

// Returns what happened to claims.
pub fn run_for(edit world: World, seconds: Int) -> List<Event> {
  var events = List<Event>()
  for _ in 0..seconds * ticks_per_second {
    world.step()
    events.append(world.events.filter(event => event is not :bit(_) | :frightened(_)))
  }

  events
}

// A village in which everyone has just eaten, so that nothing stirs for a while.
pub fn sated_village() -> World {
  var world = World(1)
  for id in 0..ledger.bird_count { world.ledger.arrive(id, ledger.full_reserve) }
  world
}

// Makes a bird hungry, and sets it down at a site to feed.
pub fn send_intruder(edit world: World, id: BirdId, site: Size) {
  _ = world.ledger.burn(id, 7000)
  center = orchard.place_of(world.orchard.sites[site].center)
  world.birds[id] = Bird { body: Body { at: center + world.dice.within(8) } }
  wanderers.feed_at(edit world, id, site)
}

// Has one bird eat all that's left of a fruit, while no time passes.
pub fn eat_up(edit world: World, fruit: FruitId) {
  while world.ledger.fruit[fruit].bites > 0 {
    _ = world.ledger.burn(95, 1000)
    expect world.ledger.bite(95, fruit)
  }
}

pub fn strip(edit world: World, site: Size) {
  for fruit in copy world.orchard.sites[site].fruit { eat_up(edit world, fruit) }
}
