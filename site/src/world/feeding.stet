// How any bird finds a fruit, and eats it a bite at a time.
import shading { Vec2, vec2 }
import ./orchard
import ./resting
import ./village
import ./world { World }
import ../rules/circle { Circle }
import ../rules/guarding { Tally }
import ../rules/ledger { BirdId, Fruit, FruitId }

pub const ticks_per_bite = 54

// A fruit that this bird might go for, out of those that are `wanted` and that no other bird has
// its eye on. It prefers one that's near `from`, out at the end of a branch, or already opened.
fn pick_fruit(edit world: World, id: BirdId, from: Vec2, wanted: fn(Fruit) -> Bool) -> FruitId? {
  own = world.birds[id].fruit()
  taken = Set.of(world.birds.filter_map(bird => bird.fruit()).filter(fruit => own != fruit))
  var best: FruitId? = none, least_effort = F32.infinity()
  for index: FruitId, fruit in world.ledger.fruit {
    bites = fruit.bites
    if bites == 0 or taken.has(index) or not wanted(fruit) { continue }
    outward = (fruit.stalk - orchard.place_of(world.orchard.sites[fruit.site].center)).length()
    effort = (fruit.stalk - from).length() - outward + F32(bites) * 2 + world.dice.between(0, 20)
    if effort < least_effort { (best, least_effort) = (index, effort) }
  }

  best
}

// Sends a bird to a `wanted` fruit, and returns false if there is none. It looks around itself,
// unless it's told to look `near` some other place.
pub fn go_for_fruit(
  edit world: World,
  id: BirdId,
  wanted: fn(Fruit) -> Bool,
  near: Vec2? = none,
) -> Bool {
  fruit = pick_fruit(edit world, id, near else world.birds[id].body.at, wanted) else return false
  world.birds[id].doing = :feeding(fruit)
  true
}

// Sends a bird to a fruit at this site, or to rest if it's full or there's none to be had. One
// that's after a claim tries `first_inside` its border, since a claim may hold only part of its
// site's fruit, and may have taken in another's.
pub fn eat_at_site_or_rest(
  edit world: World,
  id: BirdId,
  site: Size,
  first_inside: Circle? = none,
) {
  if first_inside is some(border)
      and go_for_fruit_unless_full(edit world, id, site, fruit => border.contains(fruit.point)) {
    return
  }

  if not world.ledger.has_room(id) { world.birds[id].scares = 0 }
  if not go_for_fruit_unless_full(edit world, id, site, fruit => fruit.site == site) {
    resting.rest(edit world, id)
  }
}

fn go_for_fruit_unless_full(
  edit world: World,
  id: BirdId,
  site: Size,
  wanted: fn(Fruit) -> Bool,
) -> Bool {
  // One that's perched takes the next fruit along, but those in the air fan out over the tree.
  body = world.birds[id].body
  center = orchard.place_of(world.orchard.sites[site].center)
  place = if body.is_perched() { body.at } else { center + world.dice.within(20) }
  world.ledger.has_room(id) and go_for_fruit(edit world, id, wanted, near: place)
}

// A bird stands beside a fruit on the side toward the trunk, and leans out to it.
fn facing_at(world: World, fruit: Fruit) -> F32 {
  if fruit.point.x < world.orchard.sites[fruit.site].center.x { -1 } else { 1 }
}

// Does one tick of flying to a fruit or pecking at it. Returns true once there's no more to be had
// from it, because it's finished or the bird is full.
pub fn feed(edit world: World, id: BirdId, index: FruitId) -> Bool {
  fruit = world.ledger.fruit[index]
  facing = facing_at(world, fruit)
  edit body = world.birds[id].body
  body.settle_on(fruit.stalk + vec2(facing * -2.1, 1.1) * village.nearness(fruit.stalk.y))
  if body.is_perched() {
    body.facing = facing
    if body.perched_ticks % ticks_per_bite == 0 { take_bite(edit world, id, index) }
  }

  world.ledger.fruit[index].bites == 0 or not world.ledger.has_room(id)
}

fn take_bite(edit world: World, id: BirdId, index: FruitId) {
  spec fruit = old world.ledger.fruit[index]
  spec is_eaten = fruit.bites > 0 and old world.ledger.has_room(id)
  claim world.ledger.fruit[index].bites == fruit.bites - (if is_eaten { 1 } else { 0 })

  // A bite is a theft from the bird whose claim holds the fruit, unless it's that bird's own.
  claim every owner, was in old world.claims.held {
    is_theft = is_eaten and owner != id and was.circle.contains(fruit.point)
    world.claims.held.get(owner) is some(now)
      and now.has_noted(Tally { stolen: if is_theft { 1 } else { 0 } }, was)
  }

  if not world.ledger.bite(id, index) { return }
  world.events.push(:bit(index))
  if world.claims.owner_of(world.ledger.fruit[index].point) is some(owner) and owner != id {
    world.claims.note(owner, Tally { stolen: 1 })
  }
}
