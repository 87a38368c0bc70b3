// Flocks, which roam from one stretch of wire to another until they're large enough to raid.
import shading { Vec2, direction, random, vec2 }
import ./calendar { ticks_per_second }
import ./feeding
import ./flight { Body }
import ./orchard { place_of }
import ./owners
import ./resting
import ./sums
import ./village
import ./world { World }
import ../rules/ledger { BirdId }
import ../rules/tactics

pub const flock_count = 3

// Flocks use the stretches of wire that start at these poles.
const first_span = 2
const span_count = 3

const perch_ticks = 8 * ticks_per_second
const roam_ticks = 9 * ticks_per_second
const flock_speed: F32 = 23

// A flock notices an unguarded tree from this far off.
const sight: F32 = 32

pub type Plan = perching | roaming(toward: Vec2) | advancing

// `members` are in the order that they joined. They fly around `lead`, which is only a point.
// `needed` is how many it would take to overwhelm the owner of the `target` site, and `ticks`
// counts how long the plan has been followed.
pub data Flock {
  members: List<BirdId> = [],
  plan: Plan = :perching,
  ticks: Size = 0,
  span: Size,
  lead: Body = Body { at: Vec2.zero() },
  target: Size = 0,
  needed: Size = tactics.largest_flock,
}

pub fn Flock.new(number: Size) -> Flock { Flock { span: first_span + number % span_count } }

pub fn Flock.missing(self) -> Int { max(@needed - @members.size, 0) }

// Seats are taken from the middle of the wire outward, and a crowd squeezes up.
fn Flock.seat(self, rank: Int) -> Vec2 {
  from_middle = F32((rank + 1) / 2 * (if rank % 2 == 0 { 1 } else { -1 }))
  spacing = min(0.065, 0.9 / F32(max(@members.size, 1)))
  village.sagging(village.poles[@span], village.poles[@span + 1], 0.5 + from_middle * spacing)
}

// The flock that a bird would join, which is the one that's nearest to being ready, give or take
// the flight there. One that has birds to spare would only mean more mouths to share with.
pub fn best_for(world: World, id: BirdId) -> Size {
  body = world.birds[id].body
  List.filled_by(flock_count, number => number).min_by(number => {
    flock = world.flocks[number]
    surplus = max(flock.members.size - flock.needed, 0)
    F32(flock.missing() + surplus * 8) + body.distance_to(flock.lead.at) / 22
  }) else panic("there are always flocks")
}

pub fn join(edit world: World, id: BirdId, number: Size) {
  world.birds[id].doing = :flocking(number)
  world.flocks[number].members.push(id)
}

pub fn leave(edit world: World, id: BirdId, number: Size) {
  world.flocks[number].members.retain(member => member != id)
  resting.rest(edit world, id)
}

// Moves one member. In the air, each circles the lead on an orbit of its own.
pub fn keep_up(edit world: World, id: BirdId, number: Size) {
  flock = world.flocks[number]
  rank = flock.members.find(id) else panic("a flocking bird is a member of its flock")
  edit body = world.birds[id].body
  if flock.plan == :perching {
    body.settle_on(flock.seat(rank))
    return
  }

  orbit = direction(F32(rank) * 2.4 + world.calendar.seconds() * (0.7 + random(id) * 0.3))
  place = flock.lead.at + orbit * vec2(3.6, 2.5) * F32(rank + 1).sqrt()
  ahead = place + flock.lead.velocity * 0.6
  body.steer(ahead, min(body.distance_to(ahead) / 0.6, flight.darting_speed + 4), 3.5)
}

pub fn step(edit world: World, number: Size) {
  world.flocks[number].ticks += 1
  if (world.calendar.ticks + number * 20) % ticks_per_second == 1 { think(edit world, number) }

  edit flock = world.flocks[number]
  match flock.plan {
    :perching => flock.lead = Body { at: flock.seat(0) }
    :roaming(toward) => flock.lead.steer(toward, flock_speed, 1.3)
    :advancing => {
      center = place_of(world.orchard.sites[flock.target].center)
      flock.lead.steer(center - vec2(0, 12), flock_speed, 1.8)
      if flock.lead.distance_to(center) < 22 { descend(edit world, number) }
    }
  }
}

fn think(edit world: World, number: Size) {
  if world.flocks[number].plan == :advancing { return }
  size_up_target(edit world, number)

  flock = world.flocks[number]
  if world.calendar.is_night() or flock.members.size < tactics.smallest_flock {
    if flock.plan != :perching { perch(edit world, number) }
  } else if unguarded_site_near(world, flock) is some(site) {
    world.flocks[number].target = site
    adopt(edit world, number, :advancing)
  } else if gathered(world, flock) >= flock.needed {
    adopt(edit world, number, :advancing)
  } else if flock.plan == :perching {
    if flock.ticks > perch_ticks { roam(edit world, number) }
  } else if flock.ticks > roam_ticks {
    perch(edit world, number)
  } else if flock.plan is :roaming(toward) and flock.lead.distance_to(toward) < 25 {
    world.flocks[number].plan = :roaming(somewhere_in_the_sky(edit world))
  }
}

// The members that have caught up with the rest.
fn gathered(world: World, flock: Flock) -> Size {
  flock.members.count(id => world.birds[id].body.distance_to(flock.lead.at) < 30)
}

fn adopt(edit world: World, number: Size, plan: Plan) {
  (world.flocks[number].plan, world.flocks[number].ticks) = (plan, 0)
}

fn perch(edit world: World, number: Size) {
  // It moves to another stretch of wire if nobody is using that, and trades places with its flock.
  other = world.dice.below(flock_count)
  if world.flocks[other].members.is_empty() {
    (world.flocks[number].span, world.flocks[other].span) =
      (world.flocks[other].span, world.flocks[number].span)
  }

  adopt(edit world, number, :perching)
}

// A flock that has waited in vain turns to another owner, who may be weaker.
fn roam(edit world: World, number: Size) {
  site = choose_target(edit world, number, looks: 2)
  aim_at(edit world, number, site)
  adopt(edit world, number, :roaming(somewhere_in_the_sky(edit world)))
}

fn somewhere_in_the_sky(edit world: World) -> Vec2 {
  vec2(world.dice.between(15, village.width - 15), world.dice.between(8, 40))
}

// A flock keeps its target for as long as it has members and the target has an owner.
fn size_up_target(edit world: World, number: Size) {
  var site = world.flocks[number].target
  if world.flocks[number].members.is_empty() or world.owner_at(site) is none {
    site = choose_target(edit world, number, looks: 4)
  }

  aim_at(edit world, number, site)
}

fn aim_at(edit world: World, number: Size, site: Size) {
  world.flocks[number].target = site
  world.flocks[number].needed = match world.owner_at(site) {
    some(owner) => {
      stock = sums.survey(world, world.claims.held[owner].circle).stock
      tactics.flock_needed(stock, world.calendar.is_cold())
    }
    none => tactics.largest_flock
  }
}

// It looks over a few claims at random, and picks the richest that no other flock is after.
fn choose_target(edit world: World, number: Size, looks: Size) -> Size {
  held = world.claims.held
  if held.is_empty() { return world.flocks[number].target }
  seen = List.filled_by(looks, _ => held.value_at(world.dice.below(held.size)).staked_site)
  seen.max_by(site => {
    is_taken = world.flocks.any(flock => flock.target == site and not flock.members.is_empty())
    (not is_taken, world.bites_at(site))
  }) else panic("it looks at least once")
}

fn unguarded_site_near(world: World, flock: Flock) -> Size? {
  for site, place in world.orchard.sites {
    if flock.lead.distance_to(place_of(place.center)) > sight { continue }
    if world.owner_at(site) is not none { continue }
    if unguarded_bites(world, site) >= flock.members.size * 2 { return site }
  }

  none
}

// A neighbor may hold some of a site's fruit without reaching its center.
fn unguarded_bites(world: World, site: Size) -> Int {
  world.orchard.sites[site].fruit.sum(id => {
    fruit = world.ledger.fruit[id]
    if world.claims.owner_of(fruit.point) is none { fruit.bites } else { 0 }
  })
}

// The flock breaks up over its target, and each bird goes for a fruit.
fn descend(edit world: World, number: Size) {
  (members, site) = (replace(edit world.flocks[number].members, []), world.flocks[number].target)
  for id in members {
    world.birds[id].comebacks = 2
    feeding.eat_at_site_or_rest(edit world, id, site, first_inside: world.border_at(site))
  }

  if world.owner_at(site) is some(owner) and members.size > 0 {
    border = world.claims.held[owner].circle
    has_landed = members.any(id => owners.is_after_fruit_in(world, id, border))
    birds = members.size
    world.events.push(
      if has_landed { :raided(owner, site, birds) } else { :crowded_out(owner, site, birds) }
    )
  }

  adopt(edit world, number, :perching)
}
