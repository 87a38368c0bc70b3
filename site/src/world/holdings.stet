// An owner has two sites. Its *staked* site is the tree or string that it staked its claim on, and
// the birds and the colors go by that. Its *owned* site is the one that it counts as owning, and
// the cards, the news and X go by that. They differ once a claim has outlived the string that it
// was staked on.
import ./orchard { is_tree }
import ./world { World }
import ../rules/circle { Circle }
import ../rules/ledger { BirdId }

// It's none if the bird has no claim, or has just lost the last of its fruit along with its string.
pub fn owned_site_of(world: World, id: BirdId) -> Size? {
  claim match world.claims.held.get(id) {
    some(held) if is_tree(held.staked_site) or world.bites_at(held.staked_site) > 0 =>
      result == held.staked_site
    some(held) => result == richest_in(world, held.circle)
    none => result is none
  }

  // No bird is the owner of a string that's gone.
  claim if result is some(site) and world.bites_at(site) returns left { is_tree(site) or left > 0 }

  held = try world.claims.held.get(id)
  if world.is_standing(held.staked_site) {
    held.staked_site
  } else {
    richest_in(world, held.circle)
  }
}

// The site with the most bites inside a border. In a tie it's the first, and the trees come before
// the strings, which are in the order that they were hung.
fn richest_in(world: World, border: Circle) -> Size? {
  claim every site in 0..world.orchard.sites.size {
    bites = bites_inside(world, site, border)
    match result {
      some(best) if site < best => bites < bites_inside(world, best, border)
      some(best) => bites <= bites_inside(world, best, border)
      none => bites == 0
    }
  }

  claim if result is some(best) {
    best < world.orchard.sites.size and bites_inside(world, best, border) > 0
  }

  var richest: Size? = none, most = 0
  for site in 0..world.orchard.sites.size {
    invariant most == if richest is some(best) { bites_inside(world, best, border) } else { 0 }

    bites = bites_inside(world, site, border)
    if bites > most { (richest, most) = (site, bites) }
  }

  richest
}

fn bites_inside(world: World, site: Size, border: Circle) -> Int {
  world.orchard.sites[site].fruit.sum(id => {
    fruit = world.ledger.fruit[id]
    if fruit.bites > 0 and border.contains(fruit.point) { fruit.bites } else { 0 }
  })
}

// A claim is still spoken of just after it ends, in the news and by the birds that are fleeing from
// it or flying at it. By then it may have no fruit to be named for, so sums.do_all notes this
// before it lets any owner go.
pub fn note_owned_sites(edit world: World) {
  for id, held in world.claims.held {
    if owned_site_of(world, id) is some(site) and site != held.staked_site {
      world.last_owned[held.staked_site] = site
    }
  }
}

// What to call the place that a bird, a flock or an event knows by this site.
pub fn name_at(world: World, site: Size) -> Str { world.orchard.sites[namesake(world, site)].name }

fn namesake(world: World, site: Size) -> Size {
  // With no owner, it has the name that the claim that was staked there had when it ended.
  owner = world.owner_at(site) else { return world.last_owned.get(site) else site }

  // It keeps its own name, unless it or the owner's staked site is a string that's gone.
  staked = world.claims.held[owner].staked_site
  if world.is_standing(site) and world.is_standing(staked) { return site }

  owned_site_of(world, owner) else site
}
