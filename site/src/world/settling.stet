// How a wanderer becomes an owner.
import ./orchard { place_of }
import ./owners
import ./resting
import ./sums
import ./village
import ./world { World }
import ../rules/circle { Circle }
import ../rules/guarding
import ../rules/ledger { BirdId }

// A claim starts just wide enough for half of what's left at its site, and grows if it pays.
fn first_claim(world: World, site: Size) -> Circle {
  var wanted = Circle { center: world.orchard.sites[site].center, reach: circle.least_reach }
  half = world.bites_at(site) / 2
  while wanted.reach + 2 <= circle.most_reach and sums.survey(world, wanted).stock < half {
    wanted.reach += 2
  }

  wanted
}

// How many other birds are feeding at a site, or on their way to.
pub fn crowd_at(world: World, site: Size) -> Size {
  world.birds.count(bird => bird.fruit() is some(fruit) and world.ledger.fruit[fruit].site == site)
}

fn looks_worth_guarding(world: World, id: BirdId, site: Size) -> Bool {
  if world.bites_at(site) == 0 { return false }
  wanted = first_claim(world, site)
  if not world.claims.has_room(id, wanted) { return false }
  stock = sums.survey(world, wanted).stock
  guarding.is_worth_staking(crowd_at(world, site), stock, world.calendar.is_cold())
}

// Sends a bird to the nearest site that looks worth guarding, unless another is on its way there.
pub fn look_for_claim(edit world: World, id: BirdId) -> Bool {
  vacant = List.filled_by(world.orchard.sites.size, site => site).filter(site => {
    looks_worth_guarding(world, id, site)
      and not world.birds.any(bird => bird.doing is :settling(other) and other == site)
  })

  body = world.birds[id].body
  site = vacant.min_by(site => body.distance_to(place_of(world.orchard.sites[site].center)))
    else return false
  world.birds[id].doing = :settling(site)
  true
}

// It looks again when it gets there, since a crowd may have come first.
pub fn step(edit world: World, id: BirdId, site: Size) {
  center = place_of(world.orchard.sites[site].center)
  world.birds[id].body.settle_on(center)
  if world.birds[id].body.distance_to(center) > 4 { return }

  if looks_worth_guarding(world, id, site)
      and world.claims.stake(id, site, first_claim(world, site)) {
    world.events.push(:staked(id, site))
    owners.take_post(edit world, id)
  } else {
    resting.rest(edit world, id)
  }
}

// A winter opens with an owner at the top of every tree.
pub fn seat_first_owners(edit world: World) {
  for id, plot in village.plots {
    whole_tree = Circle { ..first_claim(world, id), reach: plot.radius.to_int_clamped(6, 24) }
    if not world.claims.stake(id, id, whole_tree) { panic("the trees' crowns overlap") }
    owners.take_post(edit world, id)
    world.birds[id].start_in_place()
  }
}
