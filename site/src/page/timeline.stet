// A winter that the viewer can go back in. The village has its own dice, so any moment can be
// reached again from an earlier one, by doing what the viewer did at the same ticks.
import shading { Vec2 }
import ./journal { Journal, Reading }
import ../scene/scene { Scene }
import ../world/calendar { ticks_per_second }
import ../world/orchard { is_tree }
import ../world/strings
import ../world/sums { is_paying }
import ../world/world { World }

// A jump replays fewer ticks than this. The white fade that opens a winter is over sooner, so no
// checkpoint has any of it.
const ticks_per_checkpoint = 5 * ticks_per_second

// Something that the viewer does to the village. A string is chosen before it becomes a deed, so
// that a replay takes the same one down whichever bird is being watched.
pub type Deed = hang(wanted: Vec2) | take_down(site: Size) | cold_snap

// The village at one tick, with what the panels and the picture remember by then.
pub data Stage { world: World, journal: Journal = Journal(), scene: Scene = Scene() }

fn Stage.step(edit self) {
  @world.step()
  @journal.follow(@world)
  @scene.follow(@world)
}

// Taking a string down can end a claim, which has to show even if the page is paused. `told` is how
// many events there were before the deed.
fn Stage.catch_up(edit self, deed: Deed, told: Size) {
  if deed is not :take_down(_) { return }
  @journal.tell(@world.events[told..], @world)
  @scene.catch_up(@world)
}

// Returns false if it's refused.
fn attempt(edit world: World, deed: Deed) -> Bool {
  // Whatever the viewer does, the seven trees keep their fruit.
  claim every number, was in old world.ledger.fruit {
    if is_tree(was.site) { world.ledger.fruit[number].bites == was.bites }
  }

  // Nor does it leave any owner with no fruit, or with a cost above its saving.
  claim every id, held in world.claims.held {
    if held.recent() returns _ {
      old world.claims.held.get(id) == held
        and (is_paying(world, held) or not is_paying(old world, held))
    }
  }

  if world.calendar.is_spring() { return false }
  match deed {
    :hang(wanted) => return strings.hang(edit world, wanted)
    :take_down(site) => return strings.take_down(edit world, site)
    :cold_snap => world.calendar.bring_cold_snap()
  }

  true
}

// What the viewer did in each tick, in order.
pub type Deeds = Map<Size, List<Deed>>

fn Stage.redo(edit self, deeds: Deeds, tick: Size) {
  claim identical(@world, after(old @world, done_at(deeds, tick)))

  done = deeds.get(tick) else return
  for at, deed in done {
    invariant identical(@world, after(old @world, done[..at]))

    told = @world.events.size
    _ = attempt(edit @world, deed)
    @catch_up(deed, told)
  }
}

// ## The winter of a viewer who never goes back

// Only the claims use what's in this part.

spec fn done_at(deeds: Deeds, tick: Int) -> [Deed] {
  if deeds.get(tick) is some(done) { done } else { [] }
}

fn stepped(take world: World) -> World {
  world.step()
  world
}

fn attempted(take world: World, deed: Deed) -> World {
  _ = attempt(edit world, deed)
  world
}

spec fn after(world: World, done: [Deed]) -> World {
  last = done.last() else return world
  attempted(after(world, done[..done.size - 1]), last)
}

// The village on reaching this tick, before its deeds.
spec fn course(start: World, deeds: Deeds, tick: Int) -> World {
  if tick <= 0 { return start }
  stepped(after(course(start, deeds, tick - 1), done_at(deeds, tick - 1)))
}

proof fn later_deeds_change_nothing(start: World, deeds: Deeds, others: Deeds, tick: Int) {
  require every earlier in 0..tick { identical(done_at(deeds, earlier), done_at(others, earlier)) }
  claim every earlier in 0..=tick {
    identical(course(start, deeds, earlier), course(start, others, earlier))
  }

  if tick > 0 { later_deeds_change_nothing(start, deeds, others, tick - 1) }
}

// ## The timeline

// `shown` is the stage at `tick`. `dropped` is the strip of the course that was last dropped.
pub type Timeline {
  pub readonly shown: Stage,
  pub readonly tick: Size = 0,
  pub readonly furthest: Size = 0,
  pub readonly deeds: Deeds = Map(),
  pub readonly dropped: List<Reading> = [],
  checkpoints: List<Frozen<Stage>>,
  readings_at_furthest: List<Reading> = [],
}
  claim @tick <= @furthest and every tick, _ in @deeds { tick <= @furthest }
  // The checkpoints cover the course that's kept, and each comes before the deeds of its tick.
  claim @checkpoints.size == @furthest / ticks_per_checkpoint + 1
  claim every number, saved in @checkpoints {
    identical(saved.world, course(@checkpoints[0].world, @deeds, number * ticks_per_checkpoint))
  }
  // The village is what the kept deeds make of it. It has this tick's only if it's the furthest.
  claim identical(
    @shown.world,
    after(
      course(@checkpoints[0].world, @deeds, @tick),
      if @tick == @furthest { done_at(@deeds, @tick) } else { [] },
    ),
  )
  claim every method { identical(@checkpoints[0].world, old @checkpoints[0].world) }
  // Playing and looking back drop nothing.
  claim every method except [meddle, start_afresh] {
    identical(@deeds, old @deeds) and @dropped == old @dropped and @furthest >= old @furthest
  }

// The deeds of this tick that the viewer has seen done.
spec fn Timeline.seen_at(self, tick: Int) -> [Deed] {
  if tick < @tick or @tick == @furthest { done_at(@deeds, tick) } else { [] }
}

// The winter opens with this `scene`, but a jump finds a clean one.
pub fn Timeline.new(seed: Int, scene: Scene = Scene()) -> Timeline {
  claim identical(result.shown.world, World(seed)) and result.furthest == 0
  claim result.deeds.is_empty() and result.dropped.is_empty()

  world = World(seed)
  Timeline { checkpoints: [Frozen.of(Stage { world })], shown: Stage { world, scene } }
}

pub fn Timeline.is_behind(self) -> Bool { @tick < @furthest }

// The strip of the course that's kept, as far as the furthest moment.
pub fn Timeline.readings(self) -> [Reading] {
  if @is_behind() { @readings_at_furthest } else { @shown.journal.readings }
}

pub fn Timeline.step(edit self) {
  claim @tick == old @tick + 1 and @furthest == max(@tick, old @furthest)

  if @is_behind() {
    @shown.redo(@deeds, @tick)
    @shown.step()
    @tick += 1
    if @tick == @furthest { @shown.redo(@deeds, @tick) }
  } else {
    @shown.step()
    @tick += 1
    @furthest = @tick
    if @tick % ticks_per_checkpoint == 0 { @checkpoints.push(Frozen.of(@shown)) }
  }
}

// It stops at the winter's start and at the furthest moment.
pub fn Timeline.go_to(edit self, wanted: Int) {
  claim @tick == max(0, min(wanted, @furthest)) and @furthest == old @furthest

  if @tick == @furthest { @readings_at_furthest = @shown.journal.readings }
  @tick = wanted.clamp(0, @furthest)
  number = @tick / ticks_per_checkpoint
  @shown = @checkpoints[number].value
  for tick in number * ticks_per_checkpoint..@tick {
    invariant identical(@shown.world, course(@checkpoints[0].world, @deeds, tick))

    @shown.redo(@deeds, tick)
    @shown.step()
  }

  if @tick == @furthest { @shown.redo(@deeds, @tick) }
}

// Returns false, and drops nothing, if it's refused.
pub fn Timeline.meddle(edit self, deed: Deed) -> Bool {
  spec is_possible = match deed {
    :hang(_) => strings.still_up(old @shown.world).size < 8
    :take_down(site) => strings.is_up(old @shown.world, site)
    :cold_snap => true
  }

  claim result == (is_possible and not old @shown.world.calendar.is_spring())
  claim if not result { identical(self, old self) }

  // It's added to the deeds that the viewer has seen, and no other is kept.
  claim if result {
    @furthest == @tick == old @tick
      and identical(done_at(@deeds, @tick), (old self).seen_at(@tick) + [deed])
      and every tick: Size {
        tick == @tick or identical(done_at(@deeds, tick), (old self).seen_at(tick))
      }
  }

  var changed = @shown.world
  told = changed.events.size
  if not attempt(edit changed, deed) { return false }
  @start_afresh()
  @shown.world = changed
  @shown.catch_up(deed, told)
  spec kept = @deeds
  @deeds.get_or_insert(@tick, []).push(deed)
  proof later_deeds_change_nothing(@checkpoints[0].world, @deeds, kept, @tick)
  true
}

// Drops all that's ahead, so that this is the furthest moment.
pub fn Timeline.start_afresh(edit self) {
  claim @furthest == @tick == old @tick and identical(@shown, old @shown)
  claim every tick: Size { identical(done_at(@deeds, tick), (old self).seen_at(tick)) }

  if not @is_behind() { return }
  now = @tick
  (@furthest, @dropped) = (now, @readings_at_furthest)
  @deeds.retain((tick, _) => tick < now)
  @checkpoints.truncate(now / ticks_per_checkpoint + 1)
  proof later_deeds_change_nothing(@checkpoints[0].world, @deeds, old @deeds, now)
}
