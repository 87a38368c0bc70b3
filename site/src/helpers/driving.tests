// Ways for a page test to open the village, let time pass, and use the controls.
//
// A test that opens the village begins with `set_time_limit(15m)`, which can't be put in a helper.
// Chromium's GPU is drawn in software, so on four cores such a test takes from ten seconds to three
// minutes, and several times that on a busy machine. The limit is only there to end one that hangs.
// The few that need longer say why.
import shading { Vec2, vec2 }
import test_tabs { BrowserTab, css, open_blank_tab, wait }
import ./looking { pixels_per_unit }
import ./reading { speed_of, tick_of }
import ../world/village

// Opens the first winter, playing. Drawing even one frame takes seconds, so unless it `is_drawn`
// from the start, nothing is until the test asks for a picture.
pub fn open_village(
  width: Int = 800,
  height: Int = 500,
  speed: Int = 1,
  is_phone: Bool = false,
  is_drawn: Bool = false,
) -> BrowserTab {
  tab = open_blank_tab()
  if is_phone { tab.add_touch_screen() }
  tab.add_gpu()
  tab.resize(width, height)
  tab.visit("/")
  tab.set_gpu_drawing(is_drawn)
  wait(50ms)
  set_speed(tab, speed)
  tab
}

// ## Time

pub fn set_speed(tab: BrowserTab, speed: Int) {
  while speed_of(tab) != speed { tab.press("f") }
}

// Lets time pass, and draws only its last frame.
pub fn skip(tab: BrowserTab, time: Duration) {
  tab.set_gpu_drawing(false)
  tab.set_frame_rate(5)
  wait(time - 500ms)
  tab.set_frame_rate(60)
  wait(480ms)
  tab.set_gpu_drawing(true)
  wait(20ms)
}

// Plays up to just this tick, in frames that get shorter as it nears, and pauses. It can't go past
// the first tick of spring, where the strip's marker stops.
pub fn play_to(tab: BrowserTab, tick: Int) {
  speed = speed_of(tab)
  if tab.is_visible("Play") { tab.press("p") }
  for rate in [4, 20, 60 * speed] {
    tab.set_frame_rate(rate)
    loop {
      frames = (tick - tick_of(tab)) * rate / (60 * speed)
      if frames <= (if rate < 60 { 1 } else { 0 }) { break }
      wait(1s * max(frames - 2, 1) / rate)
    }
  }

  tab.press("p")
  tab.set_frame_rate(60)
  expect tick_of(tab) == tick
}

// From a pause just before spring, plays 70 ticks at 1×, and pauses again.
pub fn into_spring(tab: BrowserTab) {
  set_speed(tab, 1)
  tab.press("p")
  wait(1s * 70 / 60)
  tab.press("p")
  expect tab.texts(css(".season")) == ["Spring"]
}

// ## Controls

pub fn tap_pixel(tab: BrowserTab, x: F64, y: F64) {
  tab.point_at(css("canvas"), x, y)
  tab.pointer_down()
  tab.pointer_up()
}

// Taps a place in the village.
pub fn tap(tab: BrowserTab, at: Vec2) {
  tap_pixel(tab, F64(at.x) * pixels_per_unit, F64(at.y) * pixels_per_unit)
}

// Does the same with the keys, to within half a step. The crosshair starts in the middle of the
// window, and takes fifty steps to cross it.
pub fn tap_by_keys(tab: BrowserTab, at: Vec2) {
  steps = (at / vec2(village.width, village.height) - 0.5) * 50
  for _ in 0..steps.x.abs().round().to_int_clamped() {
    tab.press(if steps.x < 0 { "shift+left" } else { "shift+right" })
  }

  for _ in 0..steps.y.abs().round().to_int_clamped() {
    tab.press(if steps.y < 0 { "shift+up" } else { "shift+down" })
  }

  tab.press("t")
}

// The strip is 240 units wide.
pub fn point_at_tick(tab: BrowserTab, tick: Int) {
  tab.point_at(css(".history"), F64(tick) / 120.0, -4.0)
}

pub fn tap_tick(tab: BrowserTab, tick: Int) {
  point_at_tick(tab, tick)
  tab.pointer_down()
  tab.pointer_up()
}

// Presses O until the card has this name.
pub fn watch_owner(tab: BrowserTab, name: Str) {
  for _ in 0..15 {
    if tab.texts(css("h2")).first() != name { tab.press("o") }
  }

  expect tab.texts(css("h2")) == [name]
}
