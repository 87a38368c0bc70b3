// Someone who stands in the village with a notebook. It sees only what the birds do and what the
// ledger gains and loses, and works out from README.md's rules what each owner should remember and
// decide. It shares no sums with the code that it checks, and has to stay that way.
import ./bird { Bird }
import ./event { Event }
import ./flocks { Flock }
import ./orchard { place_of }
import ./wanderers
import ./world { World }
import ../rules/circle { Circle, Point }
import ../rules/claims { Claims }
import ../rules/guarding { Tally }
import ../rules/ledger { BirdId, FruitId, Ledger, bird_count }

// The parts of a World that have to be kept, to see what a tick did to them.
pub data Snapshot {
  ledger: Ledger,
  claims: Claims,
  birds: List<Bird>,
  flocks: List<Flock>,
  left_hungry: Size,
}

pub fn Snapshot.new(world: World) -> Snapshot {
  Snapshot {
    ledger: world.ledger,
    claims: world.claims,
    birds: world.birds,
    flocks: world.flocks,
    left_hungry: world.left_hungry,
  }
}

// Birds act in the order of their numbers, so time is counted in turns, one for each bird in a
// tick.
const turns_per_second = 60 * bird_count

fn turn_of(id: BirdId, world: World) -> Int { world.calendar.ticks * bird_count + id }

data Note { turn: Int, news: Tally }

// The notebook's page on one owner. `since` is the turn of its last review, or else of its staking.
data Page {
  site: Size,
  border: Circle,
  since: Int,
  notes: List<Note> = [],
  has_reviewed: Bool = false,
  has_scared_quarry: Bool = false,
}

fn Page.total(self) -> Tally {
  Tally {
    cost: @notes.sum(note => note.news.cost),
    repelled: @notes.sum(note => note.news.repelled),
    stolen: @notes.sum(note => note.news.stolen),
  }
}

fn Page.is_threatened_by(self, bird: Bird, world: World) -> Bool {
  bird.fruit() is some(fruit)
    and is_within(world.ledger.fruit[fruit].point, @border.center, @border.reach)
}

// How another bird stands when this one takes its turn. A flock breaks up before anyone's turn, so
// its members have already chosen their fruit.
fn as_seen_by(id: BirdId, other: BirdId, before: Snapshot, world: World) -> Bird {
  was = before.birds[other]
  if other < id or was.doing is :flocking(_) { world.birds[other] } else { was }
}

pub type Sight = drove_out | broke_off | stole | grew | shrank | gave_up | stripped

// `sights` lets a test make sure that there was something to see. `bites` and `endings` are about
// the tick that's being followed, and are brought up to date turn by turn.
pub type Witness {
  pages: Map<BirdId, Page>,
  pub readonly sights: Set<Sight> = Set(),
  bites: List<Int> = [],
  endings: List<Event> = [],
}

// The winter mustn't have begun.
pub fn Witness.new(world: World) -> Witness {
  var pages = Map<BirdId, Page>()
  for id, held in world.claims.held {
    pages[id] = Page { site: id, border: held.circle, since: id }
  }

  Witness { pages }
}

// Goes over one tick of winter, and expects the world to agree with the notebook at the end of it.
pub fn Witness.follow(edit self, before: Snapshot, world: World) {
  (@bites, @endings) = (before.ledger.fruit.map(fruit => Int(fruit.bites)), [])
  for id in 0..bird_count { @follow_turn(id, before, world) }

  expect every number, fruit in world.ledger.fruit { fruit.bites == @bites[number] }
  expect world.events.filter(event => event is :gave_up(_, _, _, _) | :stripped(_, _)) == @endings
  expect world.claims.held.keys().sorted() == @pages.keys().sorted()
  for id, page in @pages {
    expect world.claims.held[id].circle == page.border and world.home_of(id) == page.site
    expect world.claims.held[id].recent() == page.total()
    expect turn_of(id, world) - page.since < turns_per_second
  }
}

fn Witness.follow_turn(edit self, id: BirdId, before: Snapshot, world: World) {
  var reserve: Int = before.ledger.reserves[id]
  (was_here, is_cold) = (before.birds[id].is_here(), world.calendar.is_cold())
  if was_here or world.birds[id].is_here() {
    if not was_here { reserve += world.ledger.brought - before.ledger.brought }
    reserve -= min(reserve, (if is_cold { 240 } else { 120 }) / 60)
  }

  if before.claims.held.get(id)?.quarry is some(quarry) {
    cost = (if is_cold { 1500 } else { 780 }) / 60
    if reserve >= cost {
      reserve -= cost
      @pages[id].notes.push(Note { turn: turn_of(id, world), news: Tally { cost } })
      @follow_chase(id, quarry, before, world)
    } else {
      expect world.claims.held.get(id)?.quarry is none
      @pages[id].has_scared_quarry = false
      @sights.add(:broke_off)
    }
  } else if before.birds[id].fruit() is some(fruit)
      and world.ledger.fruit[fruit].bites < @bites[Int(fruit)] {
    reserve += 1000
    @follow_bite(id, fruit, world)
  } else if world.claims.held.get(id)?.quarry is some(quarry) {
    expect reserve >= 1000
    expect @pages[id].is_threatened_by(as_seen_by(id, quarry, before, world), world)
  }

  expect world.ledger.reserves[id] == reserve
  if @pages.has(id) {
    if wanderers.is_time_to_think(world, id) { @follow_review(id, world) }
  } else if world.claims.held.get(id) is some(held) {
    expect world.events.has(:staked(id, held.site))
    expect world.orchard.sites[held.site].center == held.circle.center
    @pages[id] = Page { site: held.site, border: held.circle, since: turn_of(id, world) }
  }
}

// An intruder has been driven out once its owner has put it to flight, and it's well over the
// border.
fn Witness.follow_chase(edit self, id: BirdId, quarry: BirdId, before: Snapshot, world: World) {
  edit page = @pages[id]
  prey = as_seen_by(id, quarry, before, world)
  if world.events.has(:frightened(quarry)) {
    page.has_scared_quarry = true
  } else if page.has_scared_quarry
      and prey.doing is :fleeing(_, _)
      and prey.body.distance_to(place_of(page.border.center)) > F32(page.border.reach) + 4 {
    page.notes.push(Note { turn: turn_of(id, world), news: Tally { repelled: 1 } })
    @sights.add(:drove_out)
    expect world.claims.held.get(id)?.quarry is none
  } else if world.claims.held.has(id) and page.is_threatened_by(prey, world) {
    expect world.claims.held[id].quarry == quarry
  }

  if world.claims.held.get(id)?.quarry is none { page.has_scared_quarry = false }
}

// The fruit that loses a bite is the one that the bird is sitting at.
fn Witness.follow_bite(edit self, id: BirdId, eaten: FruitId, world: World) {
  (fruit, body) = (world.ledger.fruit[eaten], world.birds[id].body)
  expect body.is_perched() and body.distance_to(fruit.stalk) < 2.8
  expect world.events.has(:bit(eaten))
  @bites[Int(eaten)] -= 1
  for owner, edit page in @pages {
    if owner == id or not is_within(fruit.point, page.border.center, page.border.reach) { continue }
    page.notes.push(Note { turn: turn_of(id, world), news: Tally { stolen: 1 } })
    @sights.add(:stole)
  }
}

fn Witness.follow_review(edit self, id: BirdId, world: World) {
  (page, now) = (copy @pages[id], turn_of(id, world))
  expect not page.has_reviewed or now - page.since == turns_per_second
  expect page.notes.all(note => now - note.turn < 12 * turns_per_second)

  (center, reach, recent) = (page.border.center, page.border.reach, page.total())
  stock = @bites_where(world, point => is_within(point, center, reach))
  saving = 1000 * max(0, min(3 * recent.repelled + 3 + stock / 24 - recent.stolen, stock))
  if stock == 0 or recent.cost > saving {
    site = page.site
    @endings.push(
      if stock == 0 { :stripped(id, site) } else { :gave_up(id, site, recent.cost, saving) }
    )
    @sights.add(if stock == 0 { :stripped } else { :gave_up })
    @pages.swap_remove(id)
    return
  }

  at_edge = stock - @bites_where(world, point => is_within(point, center, reach - 1))
  beyond = @bites_where(world, point => {
    is_within(point, center, reach + 7)
      and not @pages.any(
        (_, any_page) => is_within(point, any_page.border.center, any_page.border.reach)
      )
  })

  if 2 * recent.cost > saving or at_edge + beyond == 0 {
    @move_border(id, reach - 1, :shrank)
  } else if 4 * recent.cost <= saving and beyond > 0 {
    @move_border(id, reach + 1, :grew)
  }

  // What's left will be at most twelve seconds old at the next review.
  @pages[id].notes.retain(note => now - note.turn < 11 * turns_per_second)
  @pages[id].since = now
  @pages[id].has_reviewed = true
}

fn Witness.move_border(edit self, id: BirdId, reach: Int, sight: Sight) {
  center = @pages[id].border.center
  is_blocked = @pages.any(
    (other, page) => other != id
      and is_within(page.border.center, center, reach + page.border.reach)
  )

  if is_blocked or not 6 <= reach <= 24 { return }
  @pages[id].border.reach = reach
  @sights.add(sight)
}

fn Witness.bites_where(self, world: World, is_counted: fn(Point) -> Bool) -> Int {
  var total = 0
  for number, fruit in world.ledger.fruit {
    if is_counted(fruit.point) { total += @bites[number] }
  }

  total
}

fn is_within(point: Point, center: Point, distance: Int) -> Bool {
  (point.x - center.x).pow(2) + (point.y - center.y).pow(2) < distance.pow(2)
}
