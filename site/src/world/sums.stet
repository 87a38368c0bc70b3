// An owner's sums, which decide whether it keeps its claim and where its border lies. The
// arithmetic is in rules/guarding.stet. This gives it the fruit to count, and acts on its answer.
import ./feeding
import ./holdings
import ./world { World }
import ../rules/circle { Circle }
import ../rules/claims { Claim }
import ../rules/guarding { Survey }
import ../rules/ledger { BirdId }

// An owner can see this many units beyond its border.
const outlook = 7

// ## What there is to guard

spec fn bites_within(world: World, border: Circle) -> Int {
  world.ledger.fruit.sum(fruit => if border.contains(fruit.point) { fruit.bites } else { 0 })
}

// Whether a claim has fruit, and its owner's cost is no more than its expected saving.
pub spec fn is_paying(world: World, held: Claim) -> Bool {
  stock = bites_within(world, held.circle)
  stock > 0 and held.recent().cost <= guarding.expected_saving(held.recent(), stock)
}

// Counts the bites in and around a claim. Those that a neighbor holds aren't there for the taking.
pub fn survey(world: World, border: Circle) -> Survey {
  claim result.stock == bites_within(world, border)

  var found = Survey { stock: 0, at_edge: 0, beyond: 0 }
  (inner, outer) = (border.reach - 1, border.reach + outlook)
  for fruit in world.ledger.fruit {
    (bites, distance) = (fruit.bites, border.center.squared_distance(fruit.point))
    if border.contains(fruit.point) {
      found.stock += bites
      if distance >= inner * inner { found.at_edge += bites }
    } else if distance < outer * outer and world.claims.owner_of(fruit.point) is none {
      found.beyond += bites
    }
  }

  found
}

// The same as a survey's stock, but cheap enough to count in every tick.
fn stock_in(world: World, border: Circle) -> Size {
  claim result == bites_within(world, border)

  var stock: Size = 0
  for fruit in world.ledger.fruit {
    if fruit.bites > 0 and border.contains(fruit.point) { stock += fruit.bites }
  }

  stock
}

// An owner's recent costs, and the saving that it weighs them against.
pub fn balance(world: World, id: BirdId) -> (Int, Int) {
  spec recent = world.claims.held[id].recent()
  spec stock = bites_within(world, world.claims.held[id].circle)
  claim result == (recent.cost, guarding.expected_saving(recent, stock))

  held = world.claims.held[id]
  (held.recent().cost, guarding.expected_saving(held.recent(), stock_in(world, held.circle)))
}

// ## Deciding

// Owners do their sums once every bird has moved, and also if fruit goes between two ticks.
pub type Occasion = end_of_tick | between_ticks

// Has every owner do its sums. Nothing else ends a claim in winter.
pub fn do_all(edit world: World, occasion: Occasion) {
  claim every _, held in world.claims.held { is_paying(world, held) }
  claim identical(world.ledger, old world.ledger)

  // Between ticks no owner moves its border or forgets anything, and just those that don't pay go.
  claim if occasion == :between_ticks {
    every id: BirdId {
      is_kept = old world.claims.held.get(id) is some(was) and is_paying(old world, was)
      world.claims.held.get(id) == if is_kept { old world.claims.held.get(id) } else { none }
    }
  }

  holdings.note_owned_sites(edit world)
  for id in 0..ledger.bird_count {
    invariant every owner, held in world.claims.held { owner >= id or is_paying(world, held) }
    invariant if occasion == :between_ticks {
      every other: BirdId {
        is_kept = other >= id
          or (old world.claims.held.get(other) is some(was) and is_paying(old world, was))
        world.claims.held.get(other)
          == if is_kept { old world.claims.held.get(other) } else { none }
      }
    }

    if world.claims.held.has(id) { do_one(edit world, id, occasion) }
  }
}

fn do_one(edit world: World, id: BirdId, occasion: Occasion) {
  require world.claims.held.has(id)

  // An owner that stays moves its border and forgets when its time comes, and at no other.
  spec is_due = occasion == :end_of_tick and old world.is_time_to_think(id)
  spec was_paying = is_paying(old world, old world.claims.held[id])
  claim move_border_and_forget.calls.size == if was_paying and is_due { 1 } else { 0 }

  // It goes if its claim doesn't pay, either as the birds left it or after those changes.
  claim if world.claims.held.get(id) is some(now) { was_paying and is_paying(world, now) }
  claim if was_paying and not is_due { identical(world, old world) }
  claim world.claims.differs_only_for(id, old world.claims)
  claim identical(world.ledger, old world.ledger)

  give_up_unless_paying(edit world, id)
  if world.claims.held.has(id) and occasion == :end_of_tick and world.is_time_to_think(id) {
    move_border_and_forget(edit world, id)
    give_up_unless_paying(edit world, id)
  }
}

// This is the review that comes once a second.
fn move_border_and_forget(edit world: World, id: BirdId) {
  // It's judged on the fruit that really is in its claim, so a claim that's paying lasts.
  proved require world.claims.held.has(id) and is_paying(world, world.claims.held[id])
  claim world.claims.held.has(id)
  claim world.claims.differs_only_for(id, old world.claims)

  _ = world.claims.review(id, survey(world, world.claims.held[id].circle))
}

fn give_up_unless_paying(edit world: World, id: BirdId) {
  // It's judged on what it remembers, and on the fruit that really is in its claim.
  claim world.claims.held.has(id) == is_paying(old world, old world.claims.held[id])
  claim world.claims.differs_only_for(id, old world.claims)

  held = copy world.claims.held[id]
  stock = stock_in(world, held.circle)
  if world.claims.weigh(id, stock) { return }

  (cost, saving) = (held.recent().cost, guarding.expected_saving(held.recent(), stock))
  world.events.push(
    if stock == 0 {
      :stripped(id, held.staked_site)
    } else {
      :gave_up(id, held.staked_site, cost, saving)
    }
  )

  // If it can't keep the fruit, it may as well join the feast.
  feeding.eat_at_site_or_rest(edit world, id, held.staked_site, first_inside: held.circle)
}
