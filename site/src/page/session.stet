// The winter that's being watched, and the loop that moves and draws it.
import browser
import gpu
import graphics
import shading { Vec2, vec2 }
import widgets/toasts
import ./camera { Camera }
import ./journal { Journal }
import ../rules/ledger { BirdId }
import ../scene/scene { Scene }
import ../world/calendar
import ../world/strings
import ../world/world { World }

const tick_ms = 1000.0 / F64(calendar.ticks_per_second)

// A hidden tab gets no frames, so the gap that one frame makes up is limited.
const longest_frame_ms = 250.0

pub var has_gpu: Bool? = none
var screen: HTMLCanvasElement? = none

// The world lives on the CPU, so it goes on from where it was if the GPU is lost.
pub var is_paused = false
pub var speed = 1
pub var has_joined_in = false

var winter_number = 1
pub var winter = World(1)
pub var diary = Journal()
var lens = Camera()
pub var watched: BirdId? = none

// The camera goes along with the watched bird, until the viewer drags it elsewhere.
var is_following = false

pub live is_cold = @winter.calendar.is_cold()
pub live is_spring = @winter.calendar.is_spring()

pub fn start_next_winter() {
  @winter_number += 1
  (@winter, @diary, @watched, @is_paused) = (World(@winter_number), Journal(), none, false)
}

pub fn bring_cold_snap() { @winter.calendar.bring_cold_snap() }

// Here and below, `uv` runs from (0, 0) to (1, 1) across the window.
pub fn tap(uv: Vec2) {
  match @winter.bird_at(@lens.place_at(uv)) {
    some(id) => watch(id)
    none => hang_string(uv)
  }
}

pub fn watch_next_owner() {
  owners = @winter.claims.held.keys().sorted()
  next = owners.first_where(id => id > (@watched else -1)) else owners.first()
  if next is some(id) { watch(id) }
}

fn watch(id: BirdId) { (@watched, @is_following, @has_joined_in) = (id, true, true) }

pub fn stop_watching() { @watched = none }

fn follow_watched_bird() {
  id = @watched else return
  if not @winter.birds[id].is_here() {
    stop_watching()
  } else if @is_following {
    @lens.turn_toward(@winter.birds[id].body.at, 0.04)
  }
}

pub fn drag(uv: Vec2, by: Vec2, magnification: F32) {
  @lens.drag(uv, by, magnification)
  if magnification == 1 { @is_following = false }
}

pub fn hang_string_anywhere() {
  hang_string(vec2(F32(10 + Random.below(80)), F32(30 + Random.below(55))) / 100)
}

fn hang_string(uv: Vec2) {
  if @is_spring { return }
  @has_joined_in = true
  if not strings.hang(edit @winter, @lens.place_at(uv)) {
    toasts.show("All {strings.most_strings} strings are up. Wait for one to be eaten.")
  }
}

pub fn pause_or_play() { @is_paused = not @is_paused }

pub fn change_speed() {
  @speed = if @speed == 4 { 1 } else { @speed * 2 }
}

pub fn show_on(canvas: HTMLCanvasElement) { @screen = canvas }

// A browser may take its GPU away, as after a long sleep, and then have none for a while.
task find_gpu {
  loop {
    @has_gpu = await gpu.start()
    if @has_gpu == true {
      await gpu.lost()
      @has_gpu = none
    }

    await sleep(2s)
  }
}

fn step() {
  if @winter.calendar.ticks_to_next_winter() <= 0 { start_next_winter() }
  @winter.step()
  @diary.follow(@winter)
  follow_watched_bird()
}

task play {
  run while @has_gpu == true and @screen is some(canvas)

  var picture = Scene(@winter)

  // Starting partway into a tick keeps a 60 Hz screen from getting no tick and then two.
  var last_frame = await Window.next_frame(), unspent_ms = tick_ms / 2.0
  loop {
    now = await Window.next_frame()
    if not @is_paused {
      unspent_ms += min(now - last_frame, longest_frame_ms) * F64(@speed)
    }

    last_frame = now
    while unspent_ms >= tick_ms {
      step()
      picture.follow(@winter)
      unspent_ms -= tick_ms
    }

    graphics.resize_to_display(canvas)
    @lens.resize(F32(max(canvas.width, 1)) / F32(max(canvas.height, 1)))
    picture.draw(canvas, @winter, @lens.view(), @watched)
  }
}
