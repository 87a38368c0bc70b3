// A winter that the viewer can go back in. The village has its own dice, so any moment can be
// reached again from an earlier one, by doing what the viewer did at the same ticks.
import shading { Vec2 }
import ./journal { Journal, Reading }
import ../scene/scene { Scene }
import ../world/calendar { ticks_per_second }
import ../world/strings
import ../world/world { World }

// A jump replays fewer ticks than this. The white fade that opens a winter is over sooner, so no
// checkpoint has any of it.
const ticks_per_checkpoint = 5 * ticks_per_second

// Something that the viewer does to the village.
pub type Deed = hang(wanted: Vec2) | cold_snap

// The village at one tick, with what the panels and the picture remember by then.
pub data Stage { world: World, journal: Journal = Journal(), scene: Scene = Scene() }

fn Stage.step(edit self) {
  @world.step()
  @journal.follow(@world)
  @scene.follow(@world)
}

// Returns false if it's refused.
fn attempt(edit world: World, deed: Deed) -> Bool {
  if world.calendar.is_spring() { return false }
  match deed {
    :hang(wanted) => return strings.hang(edit world, wanted)
    :cold_snap => world.calendar.bring_cold_snap()
  }

  true
}

// `shown` is the stage at `tick`. It comes before that tick's `deeds`, unless it's the `furthest`,
// and so do all of the `checkpoints`. `dropped` is the strip of the course that was last dropped.
pub type Timeline {
  pub readonly shown: Stage,
  pub readonly tick: Size = 0,
  pub readonly furthest: Size = 0,
  pub readonly deeds: Map<Size, List<Deed>> = Map(),
  pub readonly dropped: List<Reading> = [],
  checkpoints: List<Frozen<Stage>>,
  readings_at_furthest: List<Reading> = [],
}

// The winter opens with this `scene`, but a jump finds a clean one.
pub fn Timeline.new(seed: Int, scene: Scene = Scene()) -> Timeline {
  world = World(seed)
  Timeline { checkpoints: [Frozen.of(Stage { world })], shown: Stage { world, scene } }
}

pub fn Timeline.is_behind(self) -> Bool { @tick < @furthest }

// The strip of the course that's kept, as far as the furthest moment.
pub fn Timeline.readings(self) -> [Reading] {
  if @is_behind() { @readings_at_furthest } else { @shown.journal.readings }
}

pub fn Timeline.step(edit self) {
  if @is_behind() {
    @replay_to(@tick + 1)
    return
  }

  @shown.step()
  @tick += 1
  @furthest = @tick
  if @tick % ticks_per_checkpoint == 0 { @checkpoints.push(Frozen.of(@shown)) }
}

// It stops at the winter's start and at the furthest moment.
pub fn Timeline.go_to(edit self, wanted: Int) {
  if not @is_behind() { @readings_at_furthest = @shown.journal.readings }
  target = wanted.clamp(0, @furthest)
  @shown = @checkpoints[target / ticks_per_checkpoint].value
  @tick = target - target % ticks_per_checkpoint
  @replay_to(target)
}

fn Timeline.replay_to(edit self, target: Size) {
  while @tick < target {
    @repeat_deeds()
    @shown.step()
    @tick += 1
  }

  if @tick == @furthest { @repeat_deeds() }
}

fn Timeline.repeat_deeds(edit self) {
  deeds = @deeds.get(@tick) else return
  for deed in deeds { _ = attempt(edit @shown.world, deed) }
}

// Returns false, and drops nothing, if it's refused.
pub fn Timeline.meddle(edit self, deed: Deed) -> Bool {
  if not attempt(edit @shown.world, deed) { return false }
  @start_afresh()
  @deeds.get_or_insert(@tick, []).push(deed)
  true
}

// Drops all that's ahead, so that this is the furthest moment.
pub fn Timeline.start_afresh(edit self) {
  if not @is_behind() { return }
  now = @tick
  (@furthest, @dropped) = (now, @readings_at_furthest)
  @deeds.retain((tick, _) => tick < now)
  @checkpoints.truncate(now / ticks_per_checkpoint + 1)
}
