// Finding a fruit, and eating it a bite at a time.
import shading { Vec2, vec2 }
import ./orchard
import ./village
import ./world { World }
import ../rules/guarding { Tally }
import ../rules/ledger { BirdId, Fruit, FruitId }

pub const ticks_per_bite = 54

// A fruit that this bird might go for, out of those that are `wanted` and that no other bird has
// its eye on. It prefers one that's near `from`, out at the end of a branch, or already opened.
fn pick_fruit(edit world: World, id: BirdId, from: Vec2, wanted: fn(Fruit) -> Bool) -> FruitId? {
  own = world.birds[id].fruit()
  taken = Set.of(world.birds.filter_map(bird => bird.fruit()).filter(fruit => own != fruit))
  var best: FruitId? = none, least_effort = F32.infinity()
  for index: FruitId, fruit in world.ledger.fruit {
    bites = fruit.bites
    if bites == 0 or taken.has(index) or not wanted(fruit) { continue }
    outward = (fruit.stalk - orchard.place_of(world.orchard.sites[fruit.site].center)).length()
    effort = (fruit.stalk - from).length() - outward + F32(bites) * 2 + world.dice.between(0, 20)
    if effort < least_effort { (best, least_effort) = (index, effort) }
  }

  best
}

// Sends a bird to a fruit that it wants, and returns false if there is none.
pub fn go_for(edit world: World, id: BirdId, wanted: fn(Fruit) -> Bool) -> Bool {
  go_for_near(edit world, id, world.birds[id].body.at, wanted)
}

pub fn go_for_near(edit world: World, id: BirdId, place: Vec2, wanted: fn(Fruit) -> Bool) -> Bool {
  fruit = pick_fruit(edit world, id, place, wanted) else return false
  world.birds[id].doing = :feeding(fruit)
  true
}

// A bird stands beside a fruit on the side toward the trunk, and leans out to it.
fn facing_at(world: World, fruit: Fruit) -> F32 {
  if fruit.point.x < world.orchard.sites[fruit.site].center.x { -1 } else { 1 }
}

// Does one tick of flying to a fruit or pecking at it. Returns true once there's no more to be had
// from it, because it's finished or the bird is full.
pub fn feed(edit world: World, id: BirdId, index: FruitId) -> Bool {
  fruit = world.ledger.fruit[index]
  facing = facing_at(world, fruit)
  edit body = world.birds[id].body
  body.settle_on(fruit.stalk + vec2(facing * -2.1, 1.1) * village.nearness(fruit.stalk.y))
  if body.is_perched() {
    body.facing = facing
    if body.perched_ticks % ticks_per_bite == 0 { take_bite(edit world, id, index) }
  }

  world.ledger.fruit[index].bites == 0 or not world.ledger.has_room(id)
}

fn take_bite(edit world: World, id: BirdId, index: FruitId) {
  spec fruit = old world.ledger.fruit[index]
  spec is_eaten = fruit.bites > 0 and old world.ledger.has_room(id)
  claim world.ledger.fruit[index].bites == fruit.bites - (if is_eaten { 1 } else { 0 })

  // A bite is a theft from the bird whose claim holds the fruit, unless it's that bird's own.
  claim every owner, was in old world.claims.held {
    is_theft = is_eaten and owner != id and was.circle.contains(fruit.point)
    world.claims.held.get(owner) is some(now)
      and now.has_noted(Tally { stolen: if is_theft { 1 } else { 0 } }, was)
  }

  if not world.ledger.bite(id, index) { return }
  world.events.push(:bit(index))
  if world.claims.owner_of(world.ledger.fruit[index].point) is some(owner) and owner != id {
    world.claims.note(owner, Tally { stolen: 1 })
  }
}
