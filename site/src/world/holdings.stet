// Which tree or string an owner counts as owning, since a claim can outlive the string that it was
// staked on. This is only for the viewer. The birds go by the staked site, and so do the colors.
import ./world { World }
import ../rules/circle { Circle }
import ../rules/ledger { BirdId }

// It's none if the bird has no claim, or has just lost the last of its fruit along with its string.
pub fn site_of(world: World, id: BirdId) -> Size? {
  claim match world.claims.held.get(id) {
    some(held) if held.site < 7 or world.bites_at(held.site) > 0 => result == held.site
    some(held) => result == richest_in(world, held.circle)
    none => result is none
  }

  // No bird is the owner of a string that's gone.
  claim if result is some(site) and world.bites_at(site) returns left { site < 7 or left > 0 }

  held = try world.claims.held.get(id)
  if world.is_standing(held.site) { held.site } else { richest_in(world, held.circle) }
}

// The site with the most bites inside a border. In a tie it's the first, and the trees come before
// the strings, which are in the order that they were hung.
fn richest_in(world: World, border: Circle) -> Size? {
  claim every site in 0..world.orchard.sites.size {
    bites = bites_inside(world, site, border)
    match result {
      some(best) if site < best => bites < bites_inside(world, best, border)
      some(best) => bites <= bites_inside(world, best, border)
      none => bites == 0
    }
  }

  claim if result is some(best) {
    best < world.orchard.sites.size and bites_inside(world, best, border) > 0
  }

  var richest: Size? = none, most = 0
  for site in 0..world.orchard.sites.size {
    invariant most == if richest is some(best) { bites_inside(world, best, border) } else { 0 }

    bites = bites_inside(world, site, border)
    if bites > most { (richest, most) = (site, bites) }
  }

  richest
}

fn bites_inside(world: World, site: Size, border: Circle) -> Int {
  world.orchard.sites[site].fruit.sum(id => {
    fruit = world.ledger.fruit[id]
    if fruit.bites > 0 and border.contains(fruit.point) { fruit.bites } else { 0 }
  })
}

// Call this before owners do their sums. A claim is still spoken of just after it ends, in the news
// and by the birds that are fleeing from it or flying at it.
pub fn remember(edit world: World) {
  for id, held in world.claims.held {
    if site_of(world, id) is some(site) and site != held.site {
      world.last_guarded[held.site] = site
    }
  }
}

// What to call the place that a bird, a flock or an event knows by this site. It's what the owner
// there is guarding, if that site or the owner's own is a string that's gone.
pub fn name_at(world: World, site: Size) -> Str {
  named = match world.owner_at(site) {
    some(owner) if world.is_standing(site) and site_of(world, owner) == world.home_of(owner) => site
    some(owner) => site_of(world, owner) else site
    none => world.last_guarded.get(site) else site
  }

  world.orchard.sites[named].name
}
