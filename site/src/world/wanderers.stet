// The life of a thrush that owns nothing.
import shading { Vec2, vec2 }
import ./calendar { ticks_per_second }
import ./feeding
import ./flight
import ./flocks
import ./foraging
import ./orchard
import ./settling
import ./village
import ./world { World }
import ../rules/circle { Circle }
import ../rules/ledger { BirdId, Fruit }

const starving_line = 1200

pub fn step(edit world: World, id: BirdId) {
  match world.birds[id].doing {
    :away => {}
    :resting(spot) => {
      world.birds[id].body.settle_on(spot)
      if is_time_to_think(world, id) { think(edit world, id, spot) }
    }
    :feeding(fruit) => if feeding.feed(edit world, id, fruit) {
      feed_at(edit world, id, world.ledger.fruit[fruit].site)
    }
    :flocking(number) => {
      flocks.keep_up(edit world, id, number)
      if is_time_to_think(world, id) { think_in_flock(edit world, id, number) }
    }
    :fleeing(refuge, site) => flee(edit world, id, refuge, site)
    :settling(site) => settling.step(edit world, id, site)
    :leaving => fly_away(edit world, id)
    :watching(_, _) | :chasing => panic("only an owner watches or chases")
  }
}

// Each bird makes up its mind once a second, and not all in the same tick.
pub fn is_time_to_think(world: World, id: BirdId) -> Bool {
  (world.calendar.ticks + id * 7) % ticks_per_second == 0
}

fn think(edit world: World, id: BirdId, spot: Vec2) {
  if world.calendar.is_night() { return }
  if world.ledger.reserves[id] == 0 {
    world.birds[id].doing = :leaving
    world.left_hungry.add(id)
  } else if foraging.is_hungry(world, id) {
    foraging.look_for_food(edit world, id)
  } else {
    pass_the_time(edit world, id, spot)
  }
}

// A fed bird may look for something to own, move to another spot, or just hop about.
fn pass_the_time(edit world: World, id: BirdId, spot: Vec2) {
  if world.dice.one_in(25) and settling.look_for_claim(edit world, id) { return }
  if world.dice.one_in(18) {
    rest(edit world, id)
  } else if world.dice.one_in(3) and village.is_open_snow(spot) {
    hop = spot + world.dice.within(3) * vec2(1, 0.4)
    if village.is_open_snow(hop) { world.birds[id].doing = :resting(hop) }
  }
}

// A bird that can't wait any longer drops out, and takes its chances alone. So does one that
// has no owner left to wait for.
fn think_in_flock(edit world: World, id: BirdId, number: Size) {
  if world.calendar.is_night() or world.flocks[number].plan == :advancing { return }
  if world.ledger.reserves[id] < starving_line or world.claims.held.is_empty() {
    flocks.leave(edit world, id, number)
    _ = feeding.go_for(edit world, id, _ => true)
  }
}

// Sends a bird to a fruit at this site, or to rest if it's full or there's none to be had.
pub fn feed_at(edit world: World, id: BirdId, site: Size) {
  if not world.ledger.has_room(id) { world.birds[id].scares = 0 }
  if not go_for_more(edit world, id, site, fruit => fruit.site == site) { rest(edit world, id) }
}

// The same, but it tries inside this border first. A claim may hold only part of its site's fruit,
// and may have taken in another's.
pub fn feed_in(edit world: World, id: BirdId, site: Size, border: Circle) {
  if not go_for_more(edit world, id, site, fruit => border.contains(fruit.point)) {
    feed_at(edit world, id, site)
  }
}

// Sends a raider against whoever owns this site, or just to feed there if nobody does.
pub fn raid(edit world: World, id: BirdId, site: Size) {
  match world.owner_at(site) {
    some(owner) => feed_in(edit world, id, site, world.claims.held[owner].circle)
    none => feed_at(edit world, id, site)
  }
}

// Returns false if the bird is full, or none of the fruit that it wants is to be had.
fn go_for_more(edit world: World, id: BirdId, site: Size, wanted: fn(Fruit) -> Bool) -> Bool {
  // One that's perched takes the next fruit along, but those in the air fan out over the tree.
  body = world.birds[id].body
  center = orchard.place_of(world.orchard.sites[site].center)
  place = if body.is_perched() { body.at } else { center + world.dice.within(20) }
  world.ledger.has_room(id) and feeding.go_for_near(edit world, id, place, wanted)
}

// An intruder bolts for the nearest border, and upward if it can.
pub fn frighten(edit world: World, id: BirdId, site: Size, border: Circle) {
  world.events.push(:frightened(id))
  center = orchard.place_of(border.center)
  outward = world.birds[id].body.at - center + world.dice.within(3) - vec2(0, 4)
  refuge = center + outward.normalize_or_zero() * (F32(border.reach) + 22)
  world.birds[id].doing = :fleeing(refuge, site)
}

fn flee(edit world: World, id: BirdId, refuge: Vec2, site: Size) {
  world.birds[id].body.steer(refuge, flight.darting_speed, 5)
  if world.birds[id].body.distance_to(refuge) > 6 { return }
  if world.birds[id].comebacks > 0 {
    world.birds[id].comebacks -= 1
    raid(edit world, id, site)
  } else {
    world.birds[id].scares += 1
    rest(edit world, id)
  }
}

// Sends a bird to a roof or a patch of snow. Of a few tries, it takes the one with the most room.
pub fn rest(edit world: World, id: BirdId) {
  spots = List.filled_by(4, _ => village.resting_place(edit world.dice))
  spot = spots.max_by(spot => elbow_room(world, spot)) else panic("there are four spots")
  (world.birds[id].doing, world.birds[id].comebacks) = (:resting(spot), 0)
}

fn elbow_room(world: World, spot: Vec2) -> F32 {
  var room: F32 = 6
  for bird in world.birds {
    if bird.doing is :resting(taken) { room = min(room, (taken - spot).length()) }
  }

  room
}

fn fly_away(edit world: World, id: BirdId) {
  edit bird = world.birds[id]
  gate = village.nearest_gate(bird.body.at)
  bird.body.steer(gate, flight.cruising_speed, 2)
  if bird.body.distance_to(gate) < 10 { bird.doing = :away }
}
