// The life of a thrush that holds a claim: keeping watch, and chasing intruders. Whether that still
// pays is for sums.stet to say.
import shading { vec2 }
import ./calendar { ticks_per_second }
import ./feeding
import ./flight
import ./orchard { place_of }
import ./world { World }
import ../rules/circle { Circle }
import ../rules/guarding { Tally }
import ../rules/ledger { BirdId, bite_energy }

// An owner eats little and often, so that it's never too weak to fight.
const appetite_line = 8000

// An intruder takes fright when the owner is this close.
const striking_distance: F32 = 3.5

// A bird stands beside its fruit, so one that's robbing a claim can be nearly this far outside it.
const fringe: F32 = 4

pub fn step(edit world: World, id: BirdId) {
  if world.claims.held[id].quarry is some(quarry) {
    chase(edit world, id, quarry)
  } else if find_intruder(world, id) is some(intruder) and world.claims.start_chase(id, intruder) {
    world.birds[id].doing = :chasing
  } else {
    keep_watch(edit world, id)
  }
}

// The nearest bird that has been at the owner's fruit for long enough to be noticed, which takes
// longer in a wide claim. An owner with nothing in reserve has to eat before it can fight.
fn find_intruder(world: World, id: BirdId) -> BirdId? {
  if world.ledger.reserves[id] < bite_energy { return none }
  border = world.claims.held[id].circle
  var nearest: BirdId? = none, least_distance = F32.infinity()
  for other in 0..ledger.bird_count {
    body = world.birds[other].body
    if other == id or body.perched_ticks < border.reach * 3 { continue }
    is_in_sight = body.distance_to(place_of(border.center)) < F32(border.reach) + fringe
    if not is_in_sight or not is_after_fruit_in(world, other, border) { continue }
    distance = world.birds[id].body.distance_to(body.at)
    if distance < least_distance { (nearest, least_distance) = (other, distance) }
  }

  nearest
}

pub fn is_after_fruit_in(world: World, id: BirdId, border: Circle) -> Bool {
  world.birds[id].fruit() is some(fruit) and border.contains(world.ledger.fruit[fruit].point)
}

// A chase lasts until the intruder is over the border, so it costs more in a wide claim.
fn chase(edit world: World, id: BirdId, quarry: BirdId) {
  // The owner remembers just the energy that it burns, and at most one intruder driven out.
  claim any repelled in 0..=1 {
    burned = old world.ledger.reserves[id] - world.ledger.reserves[id]
    world.claims.held[id].has_noted(Tally { cost: burned, repelled }, old world.claims.held[id])
  }

  // Nothing comes of a chase for free. An owner pays in full if it can, and otherwise stops.
  spec price = (if old world.calendar.is_cold() { 1500 } else { 780 }) / 60
  spec reserve = old world.ledger.reserves[id]
  claim if reserve >= price { world.ledger.reserves[id] == reserve - price }
  claim if reserve < price {
    world.claims.held[id].quarry is none
      and world.claims.held[id].has_noted(Tally {}, old world.claims.held[id])
      and frighten never called
  }

  claim world.claims.differs_only_for(id, old world.claims)
  claim before frighten(_, bird, _, _) { bird == quarry }

  cost = guarding.chase_rate(world.calendar.is_cold()) / ticks_per_second
  if world.ledger.reserves[id] < cost {
    end_chase(edit world, id)
    return
  }

  world.claims.note(id, Tally { cost: world.ledger.burn(id, cost) })
  (site, border) = (world.claims.held[id].staked_site, world.claims.held[id].circle)
  prey = world.birds[quarry].body
  world.birds[id].body.steer(prey.at, flight.darting_speed, 7)
  is_close = world.birds[id].body.distance_to(prey.at) < striking_distance
  if is_after_fruit_in(world, quarry, border) {
    if is_close { frighten(edit world, quarry, site, border) }
  } else if world.birds[quarry].doing is not :fleeing(_, _) {
    end_chase(edit world, id)
  } else if prey.distance_to(place_of(border.center)) > F32(border.reach) + fringe {
    world.claims.note(id, Tally { repelled: 1 })
    end_chase(edit world, id)
  }
}

// An intruder bolts for the nearest border, and upward if it can.
fn frighten(edit world: World, id: BirdId, site: Size, border: Circle) {
  world.events.push(:frightened(id))
  center = place_of(border.center)
  outward = world.birds[id].body.at - center + world.dice.within(3) - vec2(0, 4)
  refuge = center + outward.normalize_or_zero() * (F32(border.reach) + 22)
  world.birds[id].doing = :fleeing(refuge, site)
}

fn end_chase(edit world: World, id: BirdId) {
  world.claims.end_chase(id)
  take_post(edit world, id)
}

// Sends an owner to a twig high in its claim, from which it can see the rest. If its claim has just
// lost its only string, a twig outside will do until it gives up.
pub fn take_post(edit world: World, id: BirdId) {
  border = world.claims.held[id].circle
  ideal = place_of(border.center) - vec2(0, F32(border.reach) * 1.3) + world.dice.within(9)
  twigs = world.ledger.fruit.filter(fruit => world.is_standing(fruit.site))
  twig = twigs.min_by(fruit => (not border.contains(fruit.point), (fruit.stalk - ideal).length()))
    else panic("the trees are always standing")
  world.birds[id].doing = :watching(twig.stalk, twig.site)
}

fn keep_watch(edit world: World, id: BirdId) {
  match world.birds[id].doing {
    :feeding(fruit) => if feeding.feed(edit world, id, fruit) { take_post(edit world, id) }
    :watching(post, site) if world.is_standing(site) => {
      world.birds[id].body.settle_on(post)
      if world.is_time_to_think(id) { think(edit world, id) }
    }
    else => take_post(edit world, id)
  }
}

fn think(edit world: World, id: BirdId) {
  if world.calendar.is_night() { return }
  if world.ledger.reserves[id] < appetite_line {
    // It eats from the edge first, where the fruit is hardest to keep.
    border = world.claims.held[id].circle
    edge = place_of(border.center) + world.dice.within(1).normalize_or_zero() * F32(border.reach)
    _ = feeding.go_for_fruit(edit world, id, fruit => border.contains(fruit.point), near: edge)
  } else if world.dice.one_in(7) {
    take_post(edit world, id)
  } else if world.dice.one_in(2) {
    world.birds[id].body.facing *= -1
  }
}
