// The life of a thrush that owns nothing.
import shading { Vec2, vec2 }
import ./feeding
import ./flight
import ./flocks
import ./foraging
import ./resting
import ./settling
import ./village
import ./world { World }
import ../rules/ledger { BirdId }

const starving_line = 1200

pub fn step(edit world: World, id: BirdId) {
  match world.birds[id].doing {
    :away => {}
    :resting(spot) => {
      world.birds[id].body.settle_on(spot)
      if world.is_time_to_think(id) { think(edit world, id, spot) }
    }
    :feeding(fruit) => if feeding.feed(edit world, id, fruit) {
      feeding.eat_at_site_or_rest(edit world, id, world.ledger.fruit[fruit].site)
    }
    :flocking(number) => {
      flocks.keep_up(edit world, id, number)
      if world.is_time_to_think(id) { think_in_flock(edit world, id, number) }
    }
    :fleeing(refuge, site) => flee(edit world, id, refuge, site)
    :settling(site) => settling.step(edit world, id, site)
    :leaving => fly_away(edit world, id)
    :watching(_, _) | :chasing => panic("only an owner watches or chases")
  }
}

fn think(edit world: World, id: BirdId, spot: Vec2) {
  if world.calendar.is_night() { return }
  if world.ledger.reserves[id] == 0 {
    world.birds[id].doing = :leaving
    world.left_hungry.add(id)
  } else if foraging.is_hungry(world, id) {
    foraging.look_for_food(edit world, id)
  } else {
    pass_the_time(edit world, id, spot)
  }
}

// A fed bird may look for something to own, move to another spot, or just hop about.
fn pass_the_time(edit world: World, id: BirdId, spot: Vec2) {
  if world.dice.one_in(25) and settling.look_for_claim(edit world, id) { return }
  if world.dice.one_in(18) {
    resting.rest(edit world, id)
  } else if world.dice.one_in(3) and village.is_open_snow(spot) {
    hop = spot + world.dice.within(3) * vec2(1, 0.4)
    if village.is_open_snow(hop) { world.birds[id].doing = :resting(hop) }
  }
}

// A bird that can't wait any longer drops out, and takes its chances alone. So does one that
// has no owner left to wait for.
fn think_in_flock(edit world: World, id: BirdId, number: Size) {
  if world.calendar.is_night() or world.flocks[number].plan == :advancing { return }
  if world.ledger.reserves[id] < starving_line or world.claims.held.is_empty() {
    flocks.leave(edit world, id, number)
    _ = feeding.go_for_fruit(edit world, id, _ => true)
  }
}

fn flee(edit world: World, id: BirdId, refuge: Vec2, site: Size) {
  world.birds[id].body.steer(refuge, flight.darting_speed, 5)
  if world.birds[id].body.distance_to(refuge) > 6 { return }
  if world.birds[id].comebacks > 0 {
    world.birds[id].comebacks -= 1
    feeding.eat_at_site_or_rest(edit world, id, site, first_inside: world.border_at(site))
  } else {
    world.birds[id].scares += 1
    resting.rest(edit world, id)
  }
}

fn fly_away(edit world: World, id: BirdId) {
  edit bird = world.birds[id]
  gate = village.nearest_gate(bird.body.at)
  bird.body.steer(gate, flight.cruising_speed, 2)
  if bird.body.distance_to(gate) < 10 { bird.doing = :away }
}
