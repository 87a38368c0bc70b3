// A winter that the viewer can go back in. The village has its own dice, so any moment can be
// reached again from an earlier one, by doing what the viewer did at the same ticks.
import ./journal { Reading }
import ./stage { Deed, Stage }
import ../scene/scene { Scene }
import ../world/calendar { ticks_per_second }
import ../world/strings
import ../world/world { World }

// A jump replays fewer ticks than this. The white fade that opens a winter is over sooner, so no
// checkpoint has any of it.
const ticks_per_checkpoint = 5 * ticks_per_second

// What the viewer did in each tick, in order.
pub type Deeds = Map<Size, List<Deed>>

// Does this tick's deeds again, and returns them.
fn redo(edit stage: Stage, deeds: Deeds, tick: Size) -> List<Deed> {
  claim identical(stage.world, after(old stage.world, done_at(deeds, tick)))

  done = deeds.get(tick) else return []
  for at, deed in done {
    invariant identical(stage.world, after(old stage.world, done[..at]))

    _ = stage.attempt(deed)
  }

  done
}

// ## The winter of a viewer who never goes back

// Only the claims use what's in this part.

spec fn done_at(deeds: Deeds, tick: Int) -> [Deed] {
  if deeds.get(tick) is some(done) { done } else { [] }
}

fn stepped(take world: World) -> World {
  world.step()
  world
}

fn attempted(take world: World, deed: Deed) -> World {
  if world.calendar.is_spring() { return world }
  match deed {
    :hang(wanted) => _ = strings.hang(edit world, wanted)
    :cold_snap => world.calendar.bring_cold_snap()
    :take_down(site) => _ = strings.take_down(edit world, site)
  }

  world
}

spec fn after(world: World, done: [Deed]) -> World {
  last = done.last() else return world
  attempted(after(world, done[..done.size - 1]), last)
}

// The village on reaching this tick, before its deeds.
spec fn course(start: World, deeds: Deeds, tick: Int) -> World {
  if tick <= 0 { return start }
  stepped(after(course(start, deeds, tick - 1), done_at(deeds, tick - 1)))
}

proof fn later_deeds_change_nothing(start: World, deeds: Deeds, others: Deeds, tick: Int) {
  require every earlier in 0..tick { identical(done_at(deeds, earlier), done_at(others, earlier)) }
  claim every earlier in 0..=tick {
    identical(course(start, deeds, earlier), course(start, others, earlier))
  }

  if tick > 0 { later_deeds_change_nothing(start, deeds, others, tick - 1) }
}

// ## The timeline

// `shown` is the stage at `tick`. `dropped` is the strip of the course that was last dropped.
pub type Timeline {
  pub readonly shown: Stage,
  pub readonly tick: Size = 0,
  pub readonly furthest: Size = 0,
  pub readonly deeds: Deeds = Map(),
  pub readonly dropped: List<Reading> = [],
  checkpoints: List<Frozen<Stage>>,
  readings_at_furthest: List<Reading> = [],
}
  claim @tick <= @furthest and every tick, _ in @deeds { tick <= @furthest }
  // The checkpoints cover the course that's kept, and each comes before the deeds of its tick.
  claim @checkpoints.size == @furthest / ticks_per_checkpoint + 1
  claim every number, saved in @checkpoints {
    identical(saved.world, course(@checkpoints[0].world, @deeds, number * ticks_per_checkpoint))
  }
  // The village is what the kept deeds make of it. It has this tick's only if it's the furthest.
  claim identical(
    @shown.world,
    after(
      course(@checkpoints[0].world, @deeds, @tick),
      if @tick == @furthest { done_at(@deeds, @tick) } else { [] },
    ),
  )
  claim every method { identical(@checkpoints[0].world, old @checkpoints[0].world) }
  // Playing and looking back drop nothing.
  claim every method except [meddle, start_afresh] {
    identical(@deeds, old @deeds) and @dropped == old @dropped and @furthest >= old @furthest
  }

// The deeds of this tick that the viewer has seen done.
spec fn Timeline.seen_at(self, tick: Int) -> [Deed] {
  if tick < @tick or @tick == @furthest { done_at(@deeds, tick) } else { [] }
}

// The winter opens with this `scene`, but a jump finds a clean one.
pub fn Timeline.new(seed: Int, scene: Scene = Scene()) -> Timeline {
  claim identical(result.shown.world, World(seed)) and result.furthest == 0
  claim result.deeds.is_empty() and result.dropped.is_empty()

  world = World(seed)
  Timeline { checkpoints: [Frozen.of(Stage { world })], shown: Stage { world, scene } }
}

pub fn Timeline.is_behind(self) -> Bool { @tick < @furthest }

// The strip of the course that's kept, as far as the furthest moment.
pub fn Timeline.readings(self) -> [Reading] {
  if @is_behind() { @readings_at_furthest } else { @shown.journal.readings }
}

// Moves on by one tick, and returns the deeds that came again as it did.
pub fn Timeline.step(edit self) -> List<Deed> {
  claim @tick == old @tick + 1 and @furthest == max(@tick, old @furthest)

  if @is_behind() {
    var redone = redo(edit @shown, @deeds, @tick)
    @shown.step()
    @tick += 1
    if @tick == @furthest { redone.append(redo(edit @shown, @deeds, @tick)) }
    redone
  } else {
    @shown.step()
    @tick += 1
    @furthest = @tick
    if @tick % ticks_per_checkpoint == 0 { @checkpoints.push(Frozen.of(@shown)) }
    []
  }
}

// It stops at the winter's start and at the furthest moment.
pub fn Timeline.go_to(edit self, wanted: Int) {
  claim @tick == max(0, min(wanted, @furthest)) and @furthest == old @furthest

  if @tick == @furthest { @readings_at_furthest = @shown.journal.readings }
  @tick = wanted.clamp(0, @furthest)
  number = @tick / ticks_per_checkpoint
  @shown = @checkpoints[number].value
  for tick in number * ticks_per_checkpoint..@tick {
    invariant identical(@shown.world, course(@checkpoints[0].world, @deeds, tick))

    _ = redo(edit @shown, @deeds, tick)
    @shown.step()
  }

  if @tick == @furthest { _ = redo(edit @shown, @deeds, @tick) }
}

// Returns false, and drops nothing, if it's refused.
pub fn Timeline.meddle(edit self, deed: Deed) -> Bool {
  spec is_possible = match deed {
    :hang(_) => strings.still_up(old @shown.world).size < 8
    :take_down(site) => strings.is_up(old @shown.world, site)
    :cold_snap => true
  }

  claim result == (is_possible and not old @shown.world.calendar.is_spring())
  claim if not result { identical(self, old self) }

  // It's added to the deeds that the viewer has seen, and no other is kept.
  claim if result {
    @furthest == @tick == old @tick
      and identical(done_at(@deeds, @tick), (old self).seen_at(@tick) + [deed])
      and every tick: Size {
        tick == @tick or identical(done_at(@deeds, tick), (old self).seen_at(tick))
      }
  }

  var changed = @shown
  if not changed.attempt(deed) { return false }
  @start_afresh()
  @shown = changed
  spec kept = @deeds
  @deeds.get_or_insert(@tick, []).push(deed)
  proof later_deeds_change_nothing(@checkpoints[0].world, @deeds, kept, @tick)
  true
}

// Drops all that's ahead, so that this is the furthest moment.
pub fn Timeline.start_afresh(edit self) {
  claim @furthest == @tick == old @tick and identical(@shown, old @shown)
  claim every tick: Size { identical(done_at(@deeds, tick), (old self).seen_at(tick)) }

  if not @is_behind() { return }
  now = @tick
  (@furthest, @dropped) = (now, @readings_at_furthest)
  @deeds.retain((tick, _) => tick < now)
  @checkpoints.truncate(now / ticks_per_checkpoint + 1)
  proof later_deeds_change_nothing(@checkpoints[0].world, @deeds, old @deeds, now)
}
