// The life of a thrush that owns nothing.
import shading { Vec2, vec2 }
import ./calendar { ticks_per_second }
import ./feeding
import ./flight
import ./village
import ./world { World }
import ../rules/ledger { BirdId }

// A bird starts looking for food when its reserve falls below this.
pub const hunger_line = 6500

pub fn step(edit world: World, id: BirdId) {
  match world.birds[id].doing {
    :away => {}
    :resting(spot) => {
      world.birds[id].body.settle_on(spot)
      if is_time_to_think(world, id) { think(edit world, id, spot) }
    }
    :feeding(fruit) => if feeding.feed(edit world, id, fruit) {
      feed_on_or_rest(edit world, id, world.orchard.fruit[fruit].site)
    }
    :leaving => fly_away(edit world, id)
  }
}

// Each bird makes up its mind once a second, and not all in the same tick.
pub fn is_time_to_think(world: World, id: BirdId) -> Bool {
  (world.calendar.ticks + id * 7) % ticks_per_second == 0
}

fn think(edit world: World, id: BirdId, spot: Vec2) {
  if world.calendar.is_night() { return }
  if world.ledger.reserves[id] == 0 {
    world.birds[id].doing = :leaving
  } else if world.ledger.reserves[id] < hunger_line {
    look_for_food(edit world, id)
  } else if world.dice.one_in(18) {
    rest(edit world, id)
  } else if world.dice.one_in(3) and village.is_open_snow(spot) {
    hop = spot + world.dice.within(3) * vec2(1, 0.4)
    if village.is_open_snow(hop) { world.birds[id].doing = :resting(hop) }
  }
}

fn look_for_food(edit world: World, id: BirdId) {
  if feeding.pick_fruit(edit world, world.birds[id].body.at, _ => true) is some(fruit) {
    world.birds[id].doing = :feeding(fruit)
  }
}

fn feed_on_or_rest(edit world: World, id: BirdId, site: Size) {
  next = feeding.pick_fruit(edit world, world.birds[id].body.at, fruit => fruit.site == site)
  if next is some(fruit) and world.ledger.has_room(id) {
    world.birds[id].doing = :feeding(fruit)
  } else {
    rest(edit world, id)
  }
}

// Sends a bird to a roof or a patch of snow. Of a few tries, it takes the one with the most room.
pub fn rest(edit world: World, id: BirdId) {
  spots = List.filled_by(4, _ => village.resting_place(edit world.dice))
  spot = spots.max_by(spot => elbow_room(world, spot)) else panic("there are four spots")
  world.birds[id].doing = :resting(spot)
}

fn elbow_room(world: World, spot: Vec2) -> F32 {
  var room: F32 = 6
  for bird in world.birds {
    if bird.doing is :resting(taken) { room = min(room, (taken - spot).length()) }
  }

  room
}

fn fly_away(edit world: World, id: BirdId) {
  edit bird = world.birds[id]
  gate = village.nearest_gate(bird.body.at)
  bird.body.steer(gate, flight.cruising_speed, 2)
  if bird.body.distance_to(gate) < 10 { bird.doing = :away }
}
