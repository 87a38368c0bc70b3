// How a hungry wanderer decides where its next meal is coming from.
import ./feeding
import ./flocks
import ./world { World }
import ../rules/ledger { BirdId }
import ../rules/tactics { Prospect }

// It notices unguarded fruit from this far off.
const sight: F32 = 30

// A bird starts looking for food when its reserve falls below this. Some are greedier than others,
// but in the cold none of them puts off a meal.
pub fn hunger_line(world: World, id: BirdId) -> Int {
  greed = id * 5 % 13
  if world.calendar.is_cold() { 7600 } else { 4200 + greed * 320 }
}

pub fn is_hungry(world: World, id: BirdId) -> Bool {
  world.ledger.reserves[id] < hunger_line(world, id)
}

pub fn look_for_food(edit world: World, id: BirdId) {
  if go_for_unguarded(edit world, id) { return }
  if world.claims.held.is_empty() {
    _ = feeding.go_for_fruit(edit world, id, _ => true)
    return
  }

  (owner, number) = (easiest_owner(edit world, id), flocks.best_for(world, id))
  match tactics.choose(prospect(world, id, owner, number)) {
    :wait_for_flock => flocks.join(edit world, id, number)
    :slip_in => {
      border = world.claims.held[owner].circle
      _ = feeding.go_for_fruit(edit world, id, fruit => border.contains(fruit.point))
    }
  }
}

fn go_for_unguarded(edit world: World, id: BirdId) -> Bool {
  (from, claims) = (world.birds[id].body, world.claims)
  feeding.go_for_fruit(
    edit world,
    id,
    fruit => from.distance_to(fruit.stalk) < sight and claims.owner_of(fruit.point) is none,
  )
}

// Of two owners that it happens to look at, the one that's nearer, unless the other is busy.
fn easiest_owner(edit world: World, id: BirdId) -> BirdId {
  seen = List.filled_by(2, _ => world.claims.held.key_at(world.dice.below(world.claims.held.size)))
  seen.min_by(owner => {
    distance = world.birds[id].body.distance_to(world.birds[owner].body.at)
    if world.birds[owner].doing == :chasing { distance / 3 } else { distance }
  }) else panic("it looked at two")
}

// Some birds are bolder than others, and any of them loses its nerve as it's chased.
pub fn nerve_of(world: World, id: BirdId) -> i16 {
  temperament = id * 37 % 11
  i16(temperament * 400 - 1400 - min(world.birds[id].scares, 3) * 1200)
}

fn prospect(world: World, id: BirdId, owner: BirdId, flock: Size) -> Prospect {
  held = world.claims.held[owner]
  Prospect {
    reserve: world.ledger.reserves[id],
    nerve: nerve_of(world, id),
    reach: held.circle.reach,
    is_owner_busy: held.quarry is not none,
    missing: u8(world.flocks[flock].missing()),
    is_cold: world.calendar.is_cold(),
  }
}
