// Scenes for the tests to start from.
import ./bird { Bird }
import ./calendar { ticks_per_second }
import ./event { Event }
import ./feeding
import ./flight { Body }
import ./orchard
import ./owners
import ./resting
import ./world { World }
import ../rules/circle { Circle, Point, Reach }
import ../rules/claims { Claims }
import ../rules/ledger { BirdId, FruitId }

// The first owners have the numbers of their trees.
pub const old_tree = 6

// Returns what happened to claims.
pub fn run_for(edit world: World, seconds: Int) -> List<Event> {
  var events = List<Event>()
  for _ in 0..seconds * ticks_per_second {
    world.step()
    events.append(world.events.filter(event => event is not :bit(_) | :frightened(_)))
  }

  events
}

// A village in which everyone has just eaten, so that nothing stirs for a while.
pub fn sated_village() -> World {
  var world = World(1)
  for id in 0..ledger.bird_count { world.ledger.arrive(id, ledger.full_reserve) }
  world
}

// Makes a bird hungry, and sets it down at a site to feed.
pub fn send_intruder(edit world: World, id: BirdId, site: Size) {
  _ = world.ledger.burn(id, 7000)
  center = orchard.place_of(world.orchard.sites[site].center)
  world.birds[id] = Bird { body: Body { at: center + world.dice.within(8) } }
  feeding.eat_at_site_or_rest(edit world, id, site)
}

// Has a bird sit at a fruit for as long as any owner could take to notice it.
pub fn sit_at(edit world: World, id: BirdId, fruit: FruitId) {
  world.birds[id].doing = :feeding(fruit)
  world.birds[id].body = Body { at: world.ledger.fruit[fruit].stalk }
  while not world.birds[id].body.is_perched() { _ = feeding.feed(edit world, id, fruit) }
  world.birds[id].body.perched_ticks = 2 * ticks_per_second
}

// Leaves only the owners in the village, so that no bird robs them or stakes a claim.
pub fn send_wanderers_away(edit world: World) {
  for id in 0..ledger.bird_count {
    if not world.claims.held.has(id) { world.birds[id].doing = :away }
  }
}

// Ends every claim, and sends its owner to rest.
pub fn unseat_owners(edit world: World) {
  for id in world.claims.held.keys() { resting.rest(edit world, id) }
  world.claims = Claims()
}

// Stakes a bird's claim on a site, and returns its border. That's around the site's own center,
// unless another is given.
pub fn seat_owner(
  edit world: World,
  id: BirdId,
  site: Size,
  reach: Reach,
  center: Point? = none,
) -> Circle {
  border = Circle { center: center else world.orchard.sites[site].center, reach }
  expect world.claims.stake(id, site, border)
  owners.take_post(edit world, id)
  border
}

// Has a bird that's away in the hills take a bite, so that no time passes and no owner notices.
pub fn bite_once(edit world: World, fruit: FruitId) {
  eater = ledger.bird_count - 1
  _ = world.ledger.burn(eater, ledger.bite_energy)
  expect world.ledger.bite(eater, fruit)
}

pub fn eat_up(edit world: World, fruit: FruitId) {
  while world.ledger.fruit[fruit].bites > 0 { bite_once(edit world, fruit) }
}

pub fn strip(edit world: World, site: Size) {
  for fruit in copy world.orchard.sites[site].fruit { eat_up(edit world, fruit) }
}
