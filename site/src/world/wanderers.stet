// The life of a thrush that owns nothing.
import shading { Vec2, vec2 }
import ./calendar { ticks_per_second }
import ./feeding
import ./flight
import ./flocks
import ./orchard { Fruit }
import ./settling
import ./village
import ./world { World }
import ../rules/circle { Circle }
import ../rules/ledger { BirdId }
import ../rules/tactics { Prospect }

const starving_line = 1200

// A bird starts looking for food when its reserve falls below this. Some are greedier than others,
// but in the cold none of them puts off a meal.
pub fn hunger_line(world: World, id: BirdId) -> Int {
  if world.calendar.is_cold() { 7600 } else { 4200 + id * 5 % 13 * 320 }
}

// It notices unguarded fruit from this far off.
const sight: F32 = 30

pub fn step(edit world: World, id: BirdId) {
  match world.birds[id].doing {
    :away => {}
    :resting(spot) => {
      world.birds[id].body.settle_on(spot)
      if is_time_to_think(world, id) { think(edit world, id, spot) }
    }
    :feeding(fruit) => if feeding.feed(edit world, id, fruit) {
      feed_at(edit world, id, world.orchard.fruit[fruit].site)
    }
    :flocking(number) => {
      flocks.keep_up(edit world, id, number)
      if is_time_to_think(world, id) { think_in_flock(edit world, id, number) }
    }
    :fleeing(refuge, site) => flee(edit world, id, refuge, site)
    :settling(site) => settling.step(edit world, id, site)
    :leaving => fly_away(edit world, id)
    :watching(_) | :chasing => panic("only an owner watches or chases")
  }
}

// Each bird makes up its mind once a second, and not all in the same tick.
pub fn is_time_to_think(world: World, id: BirdId) -> Bool {
  (world.calendar.ticks + id * 7) % ticks_per_second == 0
}

fn think(edit world: World, id: BirdId, spot: Vec2) {
  if world.calendar.is_night() { return }
  if world.ledger.reserves[id] == 0 {
    world.birds[id].doing = :leaving
    world.left_hungry += 1
  } else if world.ledger.reserves[id] < hunger_line(world, id) {
    look_for_food(edit world, id)
  } else if world.dice.one_in(25) and settling.look_for_claim(edit world, id) {
    return
  } else if world.dice.one_in(18) {
    rest(edit world, id)
  } else if world.dice.one_in(3) and village.is_open_snow(spot) {
    hop = spot + world.dice.within(3) * vec2(1, 0.4)
    if village.is_open_snow(hop) { world.birds[id].doing = :resting(hop) }
  }
}

fn look_for_food(edit world: World, id: BirdId) {
  if go_for_unguarded(edit world, id, sight) { return }
  if world.claims.held.is_empty() {
    _ = go_for(edit world, id, _ => true)
    return
  }

  (owner, number) = (easiest_owner(edit world, id), flocks.best_for(world, id))
  match tactics.choose(prospect(world, id, owner, number)) {
    :wait_for_flock => flocks.join(edit world, id, number)
    :slip_in => {
      border = world.claims.held[owner].circle
      _ = go_for(edit world, id, fruit => border.contains(fruit.point))
    }
  }
}

// Of two owners that it happens to look at, the one that's nearer, unless the other is busy.
fn easiest_owner(edit world: World, id: BirdId) -> BirdId {
  seen = List.filled_by(2, _ => world.claims.held.key_at(world.dice.below(world.claims.held.size)))
  seen.min_by(owner => {
    distance = world.birds[id].body.distance_to(world.birds[owner].body.at)
    if world.birds[owner].doing == :chasing { distance / 3 } else { distance }
  }) else panic("it looked at two")
}

// Some birds are bolder than others, and any of them loses its nerve as it's chased.
pub fn nerve_of(world: World, id: BirdId) -> i16 {
  i16(id * 37 % 11 * 400 - 1400 - min(world.birds[id].scares, 3) * 1200)
}

fn prospect(world: World, id: BirdId, owner: BirdId, flock: Size) -> Prospect {
  held = world.claims.held[owner]
  Prospect {
    reserve: world.ledger.reserves[id],
    nerve: nerve_of(world, id),
    reach: held.circle.reach,
    is_owner_busy: held.quarry is not none,
    missing: u8(world.flocks[flock].missing()),
    is_cold: world.calendar.is_cold(),
  }
}

// A bird that can't wait any longer drops out, and takes its chances alone. So does one that
// has no owner left to wait for.
fn think_in_flock(edit world: World, id: BirdId, number: Size) {
  if world.calendar.is_night() or world.flocks[number].plan == :advancing { return }
  if world.ledger.reserves[id] < starving_line or world.claims.held.is_empty() {
    flocks.leave(edit world, id, number)
    _ = go_for(edit world, id, _ => true)
  }
}

fn go_for_unguarded(edit world: World, id: BirdId, distance: F32) -> Bool {
  (from, claims) = (world.birds[id].body, world.claims)
  go_for(
    edit world,
    id,
    fruit => from.distance_to(fruit.stalk) < distance and claims.owner_of(fruit.point) is none,
  )
}

fn go_for(edit world: World, id: BirdId, wanted: fn(Fruit) -> Bool) -> Bool {
  go_for_near(edit world, id, world.birds[id].body.at, wanted)
}

fn go_for_near(edit world: World, id: BirdId, place: Vec2, wanted: fn(Fruit) -> Bool) -> Bool {
  fruit = feeding.pick_fruit(edit world, place, wanted) else return false
  world.birds[id].doing = :feeding(fruit)
  true
}

// Sends a bird to a fruit at this site, or to rest if it's full or there's none to be had.
pub fn feed_at(edit world: World, id: BirdId, site: Size) {
  is_fed = not world.ledger.has_room(id)
  if is_fed { world.birds[id].scares = 0 }

  // One that's perched takes the next fruit along, but those in the air fan out over the tree.
  body = world.birds[id].body
  center = orchard.place_of(world.orchard.sites[site].center)
  place = if body.is_perched() { body.at } else { center + world.dice.within(20) }
  if is_fed or not go_for_near(edit world, id, place, fruit => fruit.site == site) {
    rest(edit world, id)
  }
}

// An intruder bolts for the nearest border, and upward if it can.
pub fn frighten(edit world: World, id: BirdId, border: Circle) {
  world.events.push(:frightened(id))
  center = orchard.place_of(border.center)
  outward = world.birds[id].body.at - center + world.dice.within(3) - vec2(0, 4)
  refuge = center + outward.normalize_or_zero() * (F32(border.reach) + 22)
  world.birds[id].doing = :fleeing(refuge, world.orchard.site_at(border.center))
}

fn flee(edit world: World, id: BirdId, refuge: Vec2, site: Size) {
  world.birds[id].body.steer(refuge, flight.darting_speed, 5)
  if world.birds[id].body.distance_to(refuge) > 6 { return }
  if world.birds[id].comebacks > 0 {
    world.birds[id].comebacks -= 1
    feed_at(edit world, id, site)
  } else {
    world.birds[id].scares += 1
    rest(edit world, id)
  }
}

// Sends a bird to a roof or a patch of snow. Of a few tries, it takes the one with the most room.
pub fn rest(edit world: World, id: BirdId) {
  spots = List.filled_by(4, _ => village.resting_place(edit world.dice))
  spot = spots.max_by(spot => elbow_room(world, spot)) else panic("there are four spots")
  (world.birds[id].doing, world.birds[id].comebacks) = (:resting(spot), 0)
}

fn elbow_room(world: World, spot: Vec2) -> F32 {
  var room: F32 = 6
  for bird in world.birds {
    if bird.doing is :resting(taken) { room = min(room, (taken - spot).length()) }
  }

  room
}

fn fly_away(edit world: World, id: BirdId) {
  edit bird = world.birds[id]
  gate = village.nearest_gate(bird.body.at)
  bird.body.steer(gate, flight.cruising_speed, 2)
  if bird.body.distance_to(gate) < 10 { bird.doing = :away }
}
