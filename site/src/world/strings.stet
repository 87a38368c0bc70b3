// The strings of persimmons that the viewer hangs and takes down.
import shading { Vec2, direction, vec2 }
import ./holdings
import ./orchard { is_tree, place_of }
import ./sums { is_paying }
import ./village
import ./world { World }
import ../rules/ledger { BirdId }

pub const most_strings = 8

// A string is a few strands of fruit, which hang from a bamboo bar.
pub const strand_count = 3
pub const fruit_per_strand = 4
pub const strand_gap: F32 = 3.3
pub const fruit_gap: F32 = 2.2

// The bar is this far above the middle of the fruit.
pub const bar_height: F32 = 5

// The poles stand this far below the middle of the fruit, and this far to each side.
pub const pole_height: F32 = 11
pub const pole_spread: F32 = 5.6

// A string keeps this far from the edge of a tree's crown, and twice as far from another string.
const clearance: F32 = 6.5

// Hangs a string at the free spot that's nearest to `wanted`, unless too many are up already or
// the winter is over.
pub fn hang(edit world: World, wanted: Vec2) -> Bool {
  // Every claim is still staked where it was.
  claim every id in 0..ledger.bird_count {
    world.staked_site_of(id) == old world.staked_site_of(id)
  }

  // More fruit can only make a claim pay better.
  claim identical(world.claims, old world.claims)
  claim every _, held in world.claims.held {
    if held.recent() returns _ and is_paying(old world, held) { is_paying(world, held) }
  }

  if world.calendar.is_spring() or still_up(world).size >= most_strings { return false }
  center = free_spot_near(world, wanted)
  stalks = List.filled_by(strand_count * fruit_per_strand, k => {
    across = F32(k % strand_count - strand_count / 2) * strand_gap
    center + vec2(across, (F32(k / strand_count) + 0.55) * fruit_gap - bar_height)
  })

  world.orchard.add_site(edit world.ledger, "a string", center, stalks)
  invite_claim(edit world, center)
  true
}

// The string that a viewer who's watching this bird would take down, if any can be.
pub fn next_to_take_down(world: World, watched: BirdId?) -> Size? {
  spec own = if watched is some(id) { holdings.owned_site_of(world, id) } else { none }
  claim (result is none) == (world.calendar.is_spring() or still_up(world).is_empty())
  claim if result is some(site) {
    is_up(world, site)
      and if own is some(guarded) and is_up(world, guarded) {
        site == guarded
      } else {
        every later in site + 1..world.orchard.sites.size { not is_up(world, later) }
      }
  }

  if world.calendar.is_spring() { return none }
  up = still_up(world)
  if watched is some(id) and holdings.owned_site_of(world, id) is some(site) and up.has(site) {
    return site
  }

  up.last()
}

// Takes away the string at this site with its fruit, unless there's none or the winter is over. To
// the birds, it's as if it had been eaten bare. Afterward the world's events are those that came of
// it, as they are after a tick.
pub fn take_down(edit world: World, site: Size) -> Bool {
  claim result == (is_up(old world, site) and not old world.calendar.is_spring())
  claim if not result { identical(world, old world) }
  claim identical(world, World {
    ..old world,
    ledger: world.ledger,
    claims: world.claims,
    birds: world.birds,
    dice: world.dice,
    events: world.events,
    last_owned: world.last_owned,
  })

  claim world.ledger.reserves == old world.ledger.reserves
  claim every number, was in old world.ledger.fruit {
    world.ledger.fruit[number].bites == (if result and was.site == site { 0 } else { was.bites })
  }

  // A tree's fruit is never taken.
  claim every number, was in old world.ledger.fruit {
    if is_tree(was.site) { identical(world.ledger.fruit[number], was) }
  }

  // An owner goes at once if what's left doesn't pay, and otherwise its claim is just as it was.
  claim every _, held in world.claims.held { not result or is_paying(world, held) }
  claim every id, was in old world.claims.held {
    if is_paying(world, was) { world.claims.held.get(id) == was }
  }

  if world.calendar.is_spring() or not still_up(world).has(site) { return false }
  world.events.clear()
  world.ledger.take_away(site)
  sums.do_all(edit world, :between_ticks)
  true
}

// Whether this site is a string that still has fruit.
pub spec fn is_up(world: World, site: Int) -> Bool {
  not is_tree(site) and site < world.orchard.sites.size and world.bites_at(site) > 0
}

// The sites of the strings that still have fruit, with the newest last.
pub fn still_up(world: World) -> List<Size> {
  claim every site: Size { result.has(site) == is_up(world, site) }
  claim every site in result { site <= result[result.size - 1] }

  var sites = List<Size>()
  for site in village.plots.size..world.orchard.sites.size {
    invariant every other: Size { sites.has(other) == (other < site and is_up(world, other)) }

    if world.is_standing(site) { sites.push(site) }
  }

  sites
}

// The search spirals outward, by the golden angle.
fn free_spot_near(world: World, wanted: Vec2) -> Vec2 {
  others = still_up(world).map(site => place_of(world.orchard.sites[site].center))
  start = within_reach(wanted)
  for turn in 0..8000 {
    spot = within_reach(start + direction(F32(turn) * 2.4) * (F32(turn).sqrt() * 1.5))
    is_clear = village.plots.all(plot => (spot - plot.crown).length() > plot.radius + clearance)
      and others.all(other => (spot - other).length() > clearance * 2)
      and not has_pole_in_stream(spot)
    if is_clear { return spot }
  }

  panic("the spiral passes more free spots than seven strings can block")
}

// A rack may straddle the stream, or stand to one side of it.
fn has_pole_in_stream(center: Vec2) -> Bool {
  ground = center.y + pole_height
  off_middle = (center.x - village.stream_x(ground)).abs()
  ground > village.skyline and (off_middle - pole_spread).abs() < village.stream_half_width(ground)
}

// The nearest whole-numbered spot that's in the village and below the telegraph wire.
fn within_reach(at: Vec2) -> Vec2 {
  x = at.x.clamp(8, village.width - 8).round()
  vec2(x, at.y.clamp(village.wire_y(x) + bar_height + 2, village.height - 20).round())
}

// The nearest bird with nothing to do sees a chance to own something.
fn invite_claim(edit world: World, center: Vec2) {
  idle =
    List.filled_by(world.birds.size, id => id).filter(id => world.birds[id].doing is :resting(_))
  if idle.min_by(id => world.birds[id].body.distance_to(center)) is some(id) {
    world.birds[id].doing = :settling(world.orchard.sites.size - 1)
  }
}
