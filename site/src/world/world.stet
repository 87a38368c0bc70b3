// One winter in the village. It knows nothing of the page or the GPU. The modules beside this one
// say how each kind of bird behaves.
import shading { Vec2, vec2 }
import ./bird { Bird }
import ./calendar { Calendar, ticks_per_second }
import ./dice { Dice }
import ./event { Event }
import ./flocks { Flock }
import ./migration
import ./orchard { Orchard }
import ./owners
import ./settling
import ./sums
import ./village
import ./wanderers
import ../rules/circle { Circle }
import ../rules/claims { Claims }
import ../rules/ledger { BirdId, Ledger, bird_count }
import ../rules/tactics

// `birds` is numbered as in the Ledger. `events` has what came of the latest tick or taking down.
// The two sets have the birds that ever left with no energy, and those that were here at the end of
// winter. `last_owned` has each staked site that a claim has outlived, with its latest owned site.
pub data World {
  ledger: Ledger,
  orchard: Orchard,
  dice: Dice,
  calendar: Calendar = Calendar(),
  claims: Claims = Claims(),
  flocks: List<Flock> = List.filled_by(flocks.flock_count, number => Flock(number)),
  events: List<Event> = [],
  left_hungry: Set<BirdId> = Set(),
  saw_spring: Set<BirdId> = Set(),
  last_owned: Map<Size, Size> = Map(),
  birds: List<Bird> = List.filled(bird_count, Bird {}),
}

pub fn World.new(seed: Int) -> World {
  var ledger = Ledger()
  orchard = Orchard(edit ledger)
  var world = World { ledger, orchard, dice: Dice(seed) }
  migration.populate(edit world)
  settling.seat_first_owners(edit world)
  world
}

// Moves everything on by one tick.
pub fn World.step(edit self) {
  // Whatever happened in a tick of winter, no owner is left with a claim that doesn't pay.
  claim if not @calendar.is_spring() {
    every _, held in @claims.held { sums.is_paying(self, held) }
  }

  // Only the viewer takes fruit away.
  claim Ledger.take_away never called

  @events.clear()
  @calendar.step()
  if @calendar.is_spring() {
    migration.fly_north(edit self)
    return
  }

  migration.step(edit self)
  for number in 0..@flocks.size { flocks.step(edit self, number) }
  for id in 0..bird_count {
    if not @birds[id].is_here() { continue }
    _ = @ledger.burn(id, tactics.resting_rate(@calendar.is_cold()) / ticks_per_second)
    if @claims.held.has(id) { owners.step(edit self, id) } else { wanderers.step(edit self, id) }
  }

  sums.do_all(edit self, :end_of_tick)
}

// Each bird makes up its mind once a second, and not all in the same tick.
pub fn World.is_time_to_think(self, id: BirdId) -> Bool {
  (@calendar.ticks + id * 7) % ticks_per_second == 0
}

pub fn World.bites_at(self, site: Size) -> Int {
  @orchard.sites[site].fruit.sum(id => @ledger.fruit[id].bites)
}

// A tree stays when it's bare, but a string goes once its fruit is eaten or taken away.
pub fn World.is_standing(self, site: Size) -> Bool {
  site < village.plots.size or @bites_at(site) > 0
}

pub fn World.owner_at(self, site: Size) -> BirdId? { @claims.owner_of(@orchard.sites[site].center) }

// The border of the claim that holds this site's center, if one does.
pub fn World.border_at(self, site: Size) -> Circle? { @claims.held[try @owner_at(site)].circle }

// The site that this bird's claim is centered on, if it has one. holdings.stet has the site that it
// counts as owning, which may be another.
pub fn World.staked_site_of(self, id: BirdId) -> Size? { @claims.held.get(id)?.staked_site }

// The bird that someone means by pointing here: one whose body is there, or else the owner of the
// place.
pub fn World.bird_at(self, place: Vec2) -> BirdId? {
  var nearest = @claims.owner_of(orchard.point_of(place)), least_distance: F32 = 2.6
  for id in 0..bird_count {
    distance = @birds[id].body.distance_to(place + vec2(0, 1.3))
    if @birds[id].is_here() and distance < least_distance {
      (nearest, least_distance) = (id, distance)
    }
  }

  nearest
}
