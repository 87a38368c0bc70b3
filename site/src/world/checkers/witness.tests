// Someone who stands in the village with a notebook. It sees only what the birds do and what the
// ledger gains and loses, and works out from README.md's rules what each owner should remember and
// decide. It shares no sums with the code that it checks, and has to stay that way.
import ../bird { Bird }
import ../event { Event }
import ../flocks { Flock }
import ../orchard { place_of }
import ../world { World }
import ../../rules/circle { Circle, Point }
import ../../rules/claims { Claims }
import ../../rules/guarding { Tally }
import ../../rules/ledger { BirdId, FruitId, Ledger, bird_count }

// The parts of a World that have to be kept, to see what a tick did to them.
pub data Snapshot {
  ledger: Ledger,
  claims: Claims,
  birds: List<Bird>,
  flocks: List<Flock>,
  left_hungry: Set<BirdId>,
}

pub fn Snapshot.new(world: World) -> Snapshot {
  Snapshot {
    ledger: world.ledger,
    claims: world.claims,
    birds: world.birds,
    flocks: world.flocks,
    left_hungry: world.left_hungry,
  }
}

const ticks_per_second = 60

data Note { tick: Int, news: Tally }

// The notebook's page on one owner. `since` is the tick of its last review, or else of its staking.
data Page {
  site: Size,
  border: Circle,
  since: Int,
  notes: List<Note> = [],
  has_reviewed: Bool = false,
  has_scared_quarry: Bool = false,
}

fn Page.note(edit self, news: Tally, world: World) {
  @notes.push(Note { tick: world.calendar.ticks, news })
}

fn Page.total(self) -> Tally {
  Tally {
    cost: @notes.sum(note => note.news.cost),
    repelled: @notes.sum(note => note.news.repelled),
    stolen: @notes.sum(note => note.news.stolen),
  }
}

fn Page.is_threatened_by(self, bird: Bird, world: World) -> Bool {
  bird.fruit() is some(fruit)
    and is_within(world.ledger.fruit[fruit].point, @border.center, @border.reach)
}

// How another bird stands when this one takes its turn. A flock breaks up before anyone's turn, so
// its members have already chosen their fruit.
fn as_seen_by(id: BirdId, other: BirdId, before: Snapshot, world: World) -> Bird {
  was = before.birds[other]
  if other < id or was.doing is :flocking(_) { world.birds[other] } else { was }
}

pub type Sight = drove_out | broke_off | stole | grew | shrank | gave_up | stripped

// `sights` lets a test make sure that there was something to see. The other fields after `pages`
// are about the tick that's being followed, and are brought up to date bird by bird. `given_up` has
// the last border of each claim that ended with fruit in it.
pub type Witness {
  pages: Map<BirdId, Page>,
  pub readonly sights: Set<Sight> = Set(),
  bites: List<Int> = [],
  endings: List<Event> = [],
  pub readonly given_up: Map<BirdId, Circle> = Map(),
}

// The winter mustn't have begun.
pub fn Witness.new(world: World) -> Witness {
  var pages = Map<BirdId, Page>()
  for id, held in world.claims.held { pages[id] = Page { site: id, border: held.circle, since: 0 } }

  Witness { pages }
}

// Goes over one tick of winter, and expects the world to agree with the notebook at the end of it.
pub fn Witness.follow(edit self, before: Snapshot, world: World) {
  (@bites, @endings) = (before.ledger.fruit.map(fruit => Int(fruit.bites)), [])
  @given_up.clear()
  for id in 0..bird_count { @follow_turn(id, before, world) }

  // Owners are judged once every bird has moved, and again if they've just forgotten a second.
  for id in @pages.keys().sorted() {
    if @keeps_claim(id, world) and world.is_time_to_think(id) {
      @follow_review(id, world)
      _ = @keeps_claim(id, world)
    }
  }

  @compare(world)
}

// Owners are judged as a string goes too.
pub fn Witness.follow_taking_down(edit self, world: World) {
  (@bites, @endings) = (world.ledger.fruit.map(fruit => Int(fruit.bites)), [])
  for id in @pages.keys().sorted() { _ = @keeps_claim(id, world) }

  @compare(world)
}

fn Witness.compare(self, world: World) {
  expect every number, fruit in world.ledger.fruit { fruit.bites == @bites[number] }
  expect world.events.filter(event => event is :gave_up(_, _, _, _) | :stripped(_, _)) == @endings
  expect world.claims.held.keys().sorted() == @pages.keys().sorted()
  for id, page in @pages {
    expect world.claims.held[id].circle == page.border and world.staked_site_of(id) == page.site
    expect world.claims.held[id].recent() == page.total()
    expect world.calendar.ticks - page.since < ticks_per_second
  }
}

fn Witness.follow_turn(edit self, id: BirdId, before: Snapshot, world: World) {
  var reserve: Int = before.ledger.reserves[id]
  (was_here, is_cold) = (before.birds[id].is_here(), world.calendar.is_cold())
  if was_here or world.birds[id].is_here() {
    if not was_here { reserve += world.ledger.brought - before.ledger.brought }
    reserve -= min(reserve, (if is_cold { 240 } else { 120 }) / 60)
  }

  if before.claims.held.get(id)?.quarry is some(quarry) {
    cost = (if is_cold { 1500 } else { 780 }) / 60
    if reserve >= cost {
      reserve -= cost
      @pages[id].note(Tally { cost }, world)
      @follow_chase(id, quarry, before, world)
    } else {
      expect world.claims.held.get(id)?.quarry is none
      @pages[id].has_scared_quarry = false
      @sights.add(:broke_off)
    }
  } else if before.birds[id].fruit() is some(fruit)
      and world.ledger.fruit[fruit].bites < @bites[Int(fruit)] {
    reserve += 1000
    @follow_bite(id, fruit, world)
  } else if world.claims.held.get(id)?.quarry is some(quarry) {
    expect reserve >= 1000
    expect @pages[id].is_threatened_by(as_seen_by(id, quarry, before, world), world)
  }

  expect world.ledger.reserves[id] == reserve
  for event in world.events {
    if event is :staked(bird, site) and bird == id { @follow_staking(id, site, world) }
  }
}

// A new claim has the least even reach that holds half as many bites as its site has.
fn Witness.follow_staking(edit self, id: BirdId, site: Size, world: World) {
  expect not @pages.has(id)
  center = world.orchard.sites[site].center
  half = world.orchard.sites[site].fruit.sum(fruit => @bites[Int(fruit)]) / 2
  var reach = 6
  while reach < 24 and @bites_where(world, point => is_within(point, center, reach)) < half {
    reach += 2
  }

  @pages[id] = Page { site, border: Circle { center, reach }, since: world.calendar.ticks }
}

// An intruder has been driven out once its owner has put it to flight, and it's well over the
// border.
fn Witness.follow_chase(edit self, id: BirdId, quarry: BirdId, before: Snapshot, world: World) {
  edit page = @pages[id]
  prey = as_seen_by(id, quarry, before, world)
  if world.events.has(:frightened(quarry)) {
    page.has_scared_quarry = true
  } else if page.has_scared_quarry
      and prey.doing is :fleeing(_, _)
      and prey.body.distance_to(place_of(page.border.center)) > F32(page.border.reach) + 4 {
    page.note(Tally { repelled: 1 }, world)
    @sights.add(:drove_out)
    expect world.claims.held.get(id)?.quarry is none
  } else if world.claims.held.has(id) and page.is_threatened_by(prey, world) {
    expect world.claims.held[id].quarry == quarry
  }

  if world.claims.held.get(id)?.quarry is none { page.has_scared_quarry = false }
}

// The fruit that loses a bite is the one that the bird is sitting at.
fn Witness.follow_bite(edit self, id: BirdId, eaten: FruitId, world: World) {
  (fruit, body) = (world.ledger.fruit[eaten], world.birds[id].body)
  expect body.is_perched() and body.distance_to(fruit.stalk) < 2.8
  expect world.events.has(:bit(eaten))
  @bites[Int(eaten)] -= 1
  for owner, edit page in @pages {
    if owner == id or not is_within(fruit.point, page.border.center, page.border.reach) { continue }
    page.note(Tally { stolen: 1 }, world)
    @sights.add(:stole)
  }
}

// An owner's stock of bites, its cost and its expected saving.
fn Witness.sums(self, id: BirdId, world: World) -> (Int, Int, Int) {
  (border, recent) = (@pages[id].border, @pages[id].total())
  stock = @bites_where(world, point => is_within(point, border.center, border.reach))
  saving = 1000 * max(0, min(3 * recent.repelled + 3 + stock / 24 - recent.stolen, stock))
  (stock, recent.cost, saving)
}

// Tears out the owner's page if its claim should end.
fn Witness.keeps_claim(edit self, id: BirdId, world: World) -> Bool {
  (stock, cost, saving) = @sums(id, world)
  if stock > 0 and cost <= saving { return true }

  page = @pages.swap_remove(id) else panic("an owner has a page")
  if stock == 0 {
    @endings.push(:stripped(id, page.site))
    @sights.add(:stripped)
  } else {
    @endings.push(:gave_up(id, page.site, cost, saving))
    @sights.add(:gave_up)
    @given_up[id] = page.border
  }

  false
}

fn Witness.follow_review(edit self, id: BirdId, world: World) {
  (page, now) = (copy @pages[id], world.calendar.ticks)
  expect not page.has_reviewed or now - page.since == ticks_per_second
  expect page.notes.all(note => now - note.tick < 12 * ticks_per_second)

  (center, reach) = (page.border.center, page.border.reach)
  (stock, cost, saving) = @sums(id, world)
  at_edge = stock - @bites_where(world, point => is_within(point, center, reach - 1))
  beyond = @bites_where(world, point => {
    is_within(point, center, reach + 7)
      and not @pages.any(
        (_, any_page) => is_within(point, any_page.border.center, any_page.border.reach)
      )
  })

  if 2 * cost > saving or at_edge + beyond == 0 {
    @move_border(id, reach - 1, :shrank)
  } else if 4 * cost <= saving and beyond > 0 {
    @move_border(id, reach + 1, :grew)
  }

  // What's left will be at most twelve seconds old at the next review.
  @pages[id].notes.retain(note => now - note.tick < 11 * ticks_per_second)
  @pages[id].since = now
  @pages[id].has_reviewed = true
}

fn Witness.move_border(edit self, id: BirdId, reach: Int, sight: Sight) {
  center = @pages[id].border.center
  is_blocked = @pages.any(
    (other, page) => other != id
      and is_within(page.border.center, center, reach + page.border.reach)
  )

  if is_blocked or not 6 <= reach <= 24 { return }
  @pages[id].border.reach = reach
  @sights.add(sight)
}

fn Witness.bites_where(self, world: World, is_counted: fn(Point) -> Bool) -> Int {
  var total = 0
  for number, fruit in world.ledger.fruit {
    if is_counted(fruit.point) { total += @bites[number] }
  }

  total
}

fn is_within(point: Point, center: Point, distance: Int) -> Bool {
  (point.x - center.x).pow(2) + (point.y - center.y).pow(2) < distance.pow(2)
}
