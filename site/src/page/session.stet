// The winter that's being watched, and what the viewer can do to it. In each function, `uv` runs
// from (0, 0) to (1, 1) across the window.
import shading { Vec2, vec2 }
import ./camera { Camera }
import ./journal { Entry }
import ./notice
import ./stage { Deed }
import ./timeline { Timeline }
import ../rules/ledger { BirdId }
import ../world/calendar { ticks_per_second }
import ../world/strings

// Each winter is seeded by its number.
var winter_number = 1
pub var history = Timeline(1)
pub var is_paused = false
pub var speed = 1

pub var lens = Camera()
pub var watched: BirdId? = none

// The camera goes along with the watched bird, until the viewer drags it elsewhere.
var is_following = false

// The hint goes once the viewer has hung a string or watched a bird.
pub var has_joined_in = false

pub live winter = @history.shown.world
pub live is_cold = @winter.calendar.is_cold()
pub live is_spring = @winter.calendar.is_spring()
pub live string_to_take = strings.next_to_take_down(@winter, @watched)

// ## Time

// This reads `history` itself, since asking for `winter` between ticks would copy it each time.
pub fn step() {
  if @history.shown.world.calendar.ticks_to_next_winter() <= 0 { start_next_winter() }
  for deed in @history.step() { follow_deed(deed) }
  follow_watched_bird()
}

pub fn start_next_winter() {
  @winter_number += 1
  @history = Timeline(@winter_number, scene: @history.shown.scene.for_next_winter())
  (@watched, @is_paused) = (none, false)
  notice.clear()
}

pub fn pause_or_play() { @is_paused = not @is_paused }

pub fn change_speed() {
  @speed = if @speed == 4 { 1 } else { @speed * 2 }
}

// ## Going back

// Afterward the viewer is watching this bird, if it's in the village then.
pub fn go_to(tick: Int, bird: BirdId?) {
  @history.go_to(tick)
  @watched = if bird is some(id) and @winter.birds[id].is_here() { id } else { none }
  notice.clear()
}

pub fn jump_by(seconds: Int) { go_to(@history.tick + seconds * ticks_per_second, @watched) }

pub fn return_to_now() { go_to(@history.furthest, @watched) }

pub fn replay_story(entry: Entry) {
  go_to(entry.tick - 5 * ticks_per_second, entry.story.bird)
  (@speed, @is_paused) = (1, false)
  if @watched is some(id) { watch(id) }
}

pub fn start_afresh() { @history.start_afresh() }

// ## Meddling

// Returns false if it's refused.
fn meddle(deed: Deed) -> Bool {
  if not @history.meddle(deed) { return false }
  follow_deed(deed)
  true
}

// Whether it's new or replayed, a string that's taken down makes room for another.
fn follow_deed(deed: Deed) {
  if deed is :take_down(_) { notice.clear() }
}

pub fn bring_cold_snap() { _ = meddle(:cold_snap) }

pub fn tap(uv: Vec2) {
  match @winter.bird_at(@lens.place_at(uv)) {
    some(id) => watch(id)
    none => hang_string(uv)
  }
}

pub fn hang_string_anywhere() {
  hang_string(vec2(F32(10 + Random.below(80)), F32(30 + Random.below(55))) / 100)
}

fn hang_string(uv: Vec2) {
  if @is_spring { return }
  @has_joined_in = true
  if not meddle(:hang(@lens.place_at(uv))) { notice.show() }
}

pub fn take_string_down() {
  if @string_to_take is some(site) { _ = meddle(:take_down(site)) }
}

// ## Looking

pub fn resize(aspect: F32) { @lens.resize(aspect) }

pub fn drag(uv: Vec2, by: Vec2, magnification: F32) {
  @lens.drag(uv, by, magnification)
  if magnification == 1 { @is_following = false }
}

fn watch(id: BirdId) { (@watched, @is_following, @has_joined_in) = (id, true, true) }

pub fn watch_next_owner() {
  owners = @winter.claims.held.keys().sorted()
  next = owners.first_where(id => id > (@watched else -1)) else owners.first()
  if next is some(id) { watch(id) }
}

pub fn stop_watching() { @watched = none }

fn follow_watched_bird() {
  id = @watched else return
  bird = @history.shown.world.birds[id]
  if not bird.is_here() {
    stop_watching()
  } else if @is_following {
    @lens.turn_toward(bird.body.at, 0.04)
  }
}
