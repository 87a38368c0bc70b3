// A slow model of which tree or string an owner counts as owning. It shares nothing with
// holdings.stet, which it checks, and has to stay that way.
import ../../rules/claims { Claim }
import ../../rules/ledger { Ledger }

// The trees are the first seven sites.
pub fn is_there(site: Size, book: Ledger) -> Bool {
  site < 7 or book.fruit.any(fruit => fruit.site == site and fruit.bites > 0)
}

// What README.md says that an owner counts as owning, worked out from the ledger alone.
pub fn site_guarded(held: Claim, book: Ledger) -> Size? {
  if is_there(held.staked_site, book) { return held.staked_site }
  inside = book.fruit.filter(fruit => fruit.bites > 0 and held.circle.contains(fruit.point))
  inside.map(fruit => fruit.site).min_by(site => {
    (-inside.filter(fruit => fruit.site == site).sum(fruit => fruit.bites), site)
  })
}
