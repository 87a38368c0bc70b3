// Birds come down from the hills while the village has fruit to spare, and more come in the cold.
import shading { direction, random, vec2 }
import ./bird { Bird }
import ./calendar
import ./flight { Body }
import ./resting
import ./village
import ./world { World }
import ../rules/claims { Claims }
import ../rules/ledger { BirdId }

pub const usual_birds = 48
const birds_in_the_cold = 84

// The village draws one bird for each so many bites that it has left, up to those numbers.
const bites_per_bird = 10

pub fn birds_here(world: World) -> Int { world.birds.count(bird => bird.is_here()) }

pub fn birds_drawn(world: World) -> Int {
  most = if world.calendar.is_cold() { birds_in_the_cold } else { usual_birds }
  min(most, world.ledger.bites_left() / bites_per_bird)
}

// A winter opens with the birds already in the village, and some hungrier than others.
pub fn populate(edit world: World) {
  for id in 0..usual_birds {
    world.ledger.arrive(id, 4000 + world.dice.below(6000))
    resting.rest(edit world, id)
    world.birds[id].start_in_place()
  }
}

pub fn step(edit world: World) {
  odds = if world.calendar.is_cold() { 8 } else { 40 }
  if world.calendar.is_night() or not world.dice.one_in(odds) { return }

  staying = world.birds.count(bird => bird.doing is not :away | :leaving)
  if staying < birds_drawn(world) {
    if world.birds.find_where(bird => not bird.is_here()) is some(id) { fly_in(edit world, id) }
  } else if staying > usual_birds and not world.calendar.is_cold() {
    // Those that the cold drove down go home once they're at a loose end.
    if world.birds.find_last_where(bird => bird.doing is :resting(_)) is some(id) {
      world.birds[id].doing = :leaving
    }
  }
}

fn fly_in(edit world: World, id: BirdId) {
  world.ledger.arrive(id, 5000 + world.dice.below(2000))
  gate = village.nearest_gate(village.resting_place(edit world.dice))
  world.birds[id] = Bird { body: Body { at: gate + world.dice.within(8) } }
  resting.rest(edit world, id)
}

// In spring there's nothing to guard. The thrushes wheel over the village, and then go north.
pub fn fly_north(edit world: World) {
  if world.calendar.ticks == calendar.winter_ticks {
    for id in 0..ledger.bird_count {
      if world.birds[id].doing is not :away | :leaving { world.saw_spring.add(id) }
    }

    world.claims = Claims()
    for edit flock in world.flocks { flock.members.clear() }
  }

  seconds = F32(world.calendar.ticks - calendar.winter_ticks) * calendar.tick_seconds
  middle = vec2(village.width / 2, 38 - max(seconds - 13, 0).powi(2) * 2.5)
  for id, edit bird in world.birds {
    if not bird.is_here() { continue }
    orbit = direction(F32(id) * 2.4 + seconds * 0.55) * vec2(52, 19) * (0.55 + random(id) * 0.45)
    bird.body.steer(middle + orbit, min(bird.body.distance_to(middle + orbit) * 2, 42), 3)
    bird.doing = if bird.body.at.y < -80 { :away } else { :leaving }
  }
}
