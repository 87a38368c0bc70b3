// Who owns what, and whom each owner is chasing.
import ./circle { Circle, Point, Reach }
import ./guarding { Survey, Tally, Verdict }
import ./ledger { BirdId }

// An owner remembers this many seconds, including the one that's under way.
pub const memory_seconds = 12

// `staked_site` is the tree or string that it was staked on. `seconds` has a Tally for each second
// that the owner remembers, with the newest last.
pub type Claim {
  pub readonly staked_site: Size,
  pub readonly circle: Circle,
  pub readonly quarry: BirdId? = none,
  seconds: List<Tally> = List.filled(memory_seconds, Tally {}),
} where seconds.size == memory_seconds

pub fn Claim.recent(self) -> Tally {
  // All twelve seconds count, and each counts once.
  claim @seconds.size == 12 and result.cost == @seconds.sum(second => second.cost)
  claim result.repelled == @seconds.sum(second => second.repelled)
  claim result.stolen == @seconds.sum(second => second.stolen)

  Tally {
    cost: @seconds.sum(second => second.cost),
    repelled: @seconds.sum(second => second.repelled),
    stolen: @seconds.sum(second => second.stolen),
  }
}

// Whether an owner still remembers all that it did before, in the same seconds.
spec fn Claim.remembers(self, before: Claim) -> Bool {
  every at, was in before.seconds {
    @seconds[at].cost >= was.cost
      and @seconds[at].repelled >= was.repelled
      and @seconds[at].stolen >= was.stolen
  }
}

// Whether an owner remembers just what it did before, with this news added to the latest second.
pub spec fn Claim.has_noted(self, news: Tally, before: Claim) -> Bool {
  now = memory_seconds - 1
  (latest, was) = (@seconds[now], before.seconds[now])
  @seconds[..now] == before.seconds[..now]
    and latest.cost == was.cost + news.cost
    and latest.repelled == was.repelled + news.repelled
    and latest.stolen == was.stolen + news.stolen
}

pub type Claims { pub readonly held: Map<BirdId, Claim> = Map() }
  // No two claims overlap.
  claim every a, first in @held {
    every b, second in @held { a == b or first.circle.is_clear_of(second.circle) }
  }
  // Only by doing its sums does an owner lose its claim, move its border or forget anything.
  claim every pub method except [review, weigh] {
    every owner, was in old @held {
      @held.get(owner) is some(now) and now.circle == was.circle and now.remembers(was)
    }
  }
  // A claim keeps its site for as long as it lasts.
  claim every pub method {
    every owner, was in old @held {
      if @held.get(owner) is some(now) { now.staked_site == was.staked_site }
    }
  }
  // No owner goes straight from one intruder to another.
  claim every pub method {
    every owner, was in old @held {
      if was.quarry is some(first) and @held.get(owner)?.quarry is some(second) { first == second }
    }
  }

// Whether each bird but this one has just the claim that it had, or still has none.
pub spec fn Claims.differs_only_for(self, bird: BirdId, before: Claims) -> Bool {
  every other: BirdId { other == bird or @held.get(other) == before.held.get(other) }
}

pub fn Claims.new() -> Claims {
  claim result.held.is_empty()

  Claims {}
}

pub proof fn no_fruit_has_two_owners(claims: Claims, a: BirdId, b: BirdId, fruit: Point) {
  require claims.held.has(a) and claims.held.has(b)
  claim if claims.held[a].circle.contains(fruit) and claims.held[b].circle.contains(fruit) {
    a == b
  }

  circle.nothing_is_in_both(claims.held[a].circle, claims.held[b].circle, fruit)
}

pub fn Claims.owner_of(self, point: Point) -> BirdId? {
  claim if result is some(owner) { @held.has(owner) and @held[owner].circle.contains(point) }
  claim every owner, held in @held { held.circle.contains(point) == (result == owner) }

  for owner, held in @held {
    if not held.circle.contains(point) { continue }
    prove every other, theirs in @held { other == owner or not theirs.circle.contains(point) } by {
      no_fruit_has_two_owners(self, owner, other, point)
    }

    return owner
  }

  none
}

// Whether this bird could hold this circle without crossing anyone else's.
pub fn Claims.has_room(self, bird: BirdId, wanted: Circle) -> Bool {
  claim result == every owner, held in @held { owner == bird or held.circle.is_clear_of(wanted) }

  @held.all((owner, held) => owner == bird or held.circle.is_clear_of(wanted))
}

pub fn Claims.stake(edit self, bird: BirdId, site: Size, wanted: Circle) -> Bool {
  claim result == (not old @held.has(bird) and old @has_room(bird, wanted))
  claim if result {
    @held.has(bird) and @held[bird].staked_site == site and @held[bird].circle == wanted
  }

  claim if result {
    @held[bird].quarry is none and @held[bird].seconds.all(second => second == Tally {})
  }

  claim if not result { identical(self, old self) }
  claim @differs_only_for(bird, old self)
  claim every owner, held in old @held { @held.get(owner) == held }

  if @held.has(bird) or not @has_room(bird, wanted) { return false }
  @held[bird] = Claim { staked_site: site, circle: wanted }
  true
}

// An owner can't turn to a second intruder until it has ended its chase of the first.
pub fn Claims.start_chase(edit self, owner: BirdId, intruder: BirdId) -> Bool {
  require @held.has(owner)
  claim result == (old @held[owner].quarry is none and intruder != owner)
  claim if result {
    @held.get(owner) == Claim { ..old @held[owner], quarry: intruder }
  }

  claim if not result { identical(self, old self) }
  claim @differs_only_for(owner, old self)

  if @held[owner].quarry is not none or intruder == owner { return false }
  @held[owner].quarry = intruder
  true
}

pub fn Claims.end_chase(edit self, owner: BirdId) {
  require @held.has(owner)
  claim @held.get(owner) == Claim { ..old @held[owner], quarry: none }
  claim @differs_only_for(owner, old self)

  @held[owner].quarry = none
}

// Adds to what the owner remembers of this second.
pub fn Claims.note(edit self, owner: BirdId, news: Tally) {
  require @held.has(owner)
  claim @held.has(owner) and @held[owner].has_noted(news, old @held[owner])
  claim @held[owner].quarry == old @held[owner].quarry
  claim @differs_only_for(owner, old self)

  edit newest = @held[owner].seconds[memory_seconds - 1]
  newest = newest.plus(news)
}

// The owner does its sums, and gives up if they say so. Returns whether it stays.
pub fn Claims.weigh(edit self, owner: BirdId, stock: Size) -> Bool {
  require @held.has(owner)
  spec recent = old @held[owner].recent()
  claim result == not (recent.cost > guarding.expected_saving(recent, stock) or stock == 0)
  claim if result { identical(self, old self) } else { not @held.has(owner) }
  claim @differs_only_for(owner, old self)

  if guarding.is_worth_keeping(@held[owner].recent(), stock) { return true }
  @held.swap_remove(owner)
  false
}

// The same, but an owner that stays also moves its border and forgets its oldest second, so call
// this once a second.
pub fn Claims.review(edit self, owner: BirdId, survey: Survey) -> Verdict {
  require @held.has(owner)
  spec was = old @held[owner]
  spec recent = was.recent()
  spec is_losing = recent.cost > guarding.expected_saving(recent, survey.stock)
  claim @held.has(owner) == not (is_losing or survey.stock == 0)
  claim (result == :abandon) == not @held.has(owner)
  claim result == guarding.judge(recent, survey)
  claim @differs_only_for(owner, old self)

  // An owner that stays goes on with its chase, and forgets just its oldest second.
  claim if @held.get(owner) is some(now) {
    now.quarry == was.quarry and now.seconds == was.seconds[1..] + [Tally {}]
  }

  // Its border moves by one unit, the way that the verdict says, unless something is in the way.
  spec can_grow = Reach.of(was.circle.reach + 1) is some(reach)
    and (old self).has_room(owner, Circle { ..was.circle, reach })
  claim if @held.get(owner) is some(now) {
    now.circle.center == was.circle.center
      and now.circle.reach == match result {
        :expand if can_grow => was.circle.reach + 1
        :shrink => max(was.circle.reach - 1, circle.least_reach)
        else => was.circle.reach
      }
  }

  verdict = guarding.judge(@held[owner].recent(), survey)
  match verdict {
    :expand => @move_border(owner, 1)
    :shrink => @move_border(owner, -1)
    :hold => {}
    :abandon => @held.swap_remove(owner)
  }

  if edit @held.get(owner) is some(held) { held.seconds = held.seconds[1..] + [Tally {}] }

  verdict
}

// The border stays where it is if it's at its limit, or would cross a neighbor's.
fn Claims.move_border(edit self, owner: BirdId, change: Int) {
  require @held.has(owner)

  reach = Reach.of(@held[owner].circle.reach + change) else return
  wanted = Circle { ..@held[owner].circle, reach }
  if @has_room(owner, wanted) { @held[owner].circle = wanted }
}
