// Checks in each tick that flocks set off only when they should and go for the owner's fruit, and
// that the news says just what came of it.
import shading { Vec2 }
import ./ownership { is_there, site_guarded }
import ./witness { Snapshot, Witness }
import ../world { World }
import ../../page/words { Story }
import ../../rules/circle { Circle }
import ../../rules/ledger { BirdId, Fruit, FruitId }
import ../../rules/tactics

pub fn check_raids(before: Snapshot, world: World, onlooker: Witness) {
  var descents = List<Story>()
  for number in 0..world.flocks.size {
    check_number_needed(number, before, world)
    check_setting_off(number, before, world)
    if check_descent(number, before, world) is some(story) { descents.push(story) }
  }

  news = world.events.filter_map(event => words.story_of(event, world))
  expect news.filter(story => story.text.starts_with("A flock")) == descents
  check_returns(before, world)

  // A beaten owner joins the feast in what was its claim.
  for id, border in onlooker.given_up { check_goes_into(border, id, before, world) }
}

// Flocks act before any bird has its turn, so they see the village as it was in the snapshot.
fn bites_where(before: Snapshot, is_counted: fn(Fruit) -> Bool) -> Int {
  before.ledger.fruit.sum(fruit => if is_counted(fruit) { fruit.bites } else { 0 })
}

fn border_at(site: Size, before: Snapshot, world: World) -> Circle? {
  before.claims.held[try before.claims.owner_of(world.orchard.sites[site].center)].circle
}

fn needed_against(border: Circle, before: Snapshot, world: World) -> Int {
  stock = bites_where(before, fruit => border.contains(fruit.point))
  tactics.flock_needed(stock, world.calendar.is_cold())
}

// If a flock has a new target or a new number, the two go together.
fn check_number_needed(number: Size, before: Snapshot, world: World) {
  (was, flock) = (before.flocks[number], world.flocks[number])
  if flock.target == was.target and flock.needed == was.needed { return }
  border = border_at(flock.target, before, world) else return
  expect flock.needed == needed_against(border, before, world)
}

// A flock sets off with enough birds to break the owner, or for two unguarded bites apiece.
fn check_setting_off(number: Size, before: Snapshot, world: World) {
  (birds, flock) = (before.flocks[number].members.size, world.flocks[number])
  if before.flocks[number].plan == :advancing or flock.plan != :advancing { return }
  if border_at(flock.target, before, world) is some(border) {
    expect birds >= needed_against(border, before, world)
  } else {
    unguarded = bites_where(
      before,
      fruit => fruit.site == flock.target and before.claims.owner_of(fruit.point) is none,
    )
    expect birds >= 40 or unguarded >= birds * 2
  }
}

// Returns what the news should say, if this flock has just come down on an owner. That's the only
// time at which a flock is perching while its lead is still on the move.
fn check_descent(number: Size, before: Snapshot, world: World) -> Story? {
  (members, flock) = (before.flocks[number].members, world.flocks[number])
  if members.is_empty() or flock.plan != :perching or flock.lead.velocity == Vec2.zero() {
    return none
  }

  site = world.orchard.sites[flock.target]
  owner = try before.claims.owner_of(site.center)
  border = before.claims.held[owner].circle
  for id in members { check_goes_into(border, id, before, world) }

  // A bird that found nothing may go for a fruit later in the tick, but not as a raider.
  has_landed = members.any(id => world.birds[id].comebacks > 0 and is_going_into(border, id, world))
  deed = if has_landed { "falls on {words.name_of(owner)}" } else { "finds no room" }

  // Where a string is gone, the place is named for what the owner guards, or did until just now.
  held = world.claims.held.get(owner) else before.claims.held[owner]
  guarded = site_guarded(held, world.ledger) else site_guarded(held, before.ledger)
  is_plain = is_there(flock.target, world.ledger) and guarded == held.staked_site
  name = if is_plain {
    site.name
  } else {
    world.orchard.sites[guarded else panic("it had fruit")].name
  }

  Story { text: "A flock of {members.size} {deed} at {name}.", site: flock.target, bird: owner }
}

// A raider that was chased off comes back to the claim.
fn check_returns(before: Snapshot, world: World) {
  for id, was in before.birds {
    if was.doing is :fleeing(_, site)
        and was.comebacks > 0
        and not before.claims.held.has(id)
        and world.birds[id].doing is not :fleeing(_, _)
        and border_at(site, before, world) is some(border)
        and world.claims.held.any((_, held) => held.circle == border) {
      check_goes_into(border, id, before, world)
    }
  }
}

fn is_going_into(border: Circle, id: BirdId, world: World) -> Bool {
  world.birds[id].fruit() is some(fruit) and border.contains(world.ledger.fruit[fruit].point)
}

// A bird with room for a bite goes for one inside the border, unless each fruit there is taken.
fn check_goes_into(border: Circle, id: BirdId, before: Snapshot, world: World) {
  if not before.ledger.has_room(id) or not world.ledger.has_room(id) { return }
  if is_going_into(border, id, world) { return }

  others = before.birds[..id] + before.birds[id + 1..] + world.birds
  taken = Set.of(others.filter_map(bird => bird.fruit()))
  for number: FruitId, fruit in world.ledger.fruit {
    expect fruit.bites == 0 or taken.has(number) or not border.contains(fruit.point)
  }
}
