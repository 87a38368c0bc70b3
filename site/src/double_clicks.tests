// A second click that comes hard on the heels of one on a button or a line of news.
import test_tabs { BoundingBox, BrowserTab, css, wait }
import ./helpers/driving { open_village, play_to, set_speed }
import ./helpers/reading { behind, card, census, marks, news, tick_of }
import ./world/helpers { strip }

with test_tabs

type Pointer = mouse | finger

// Clicks or taps whatever is at this pixel of the window.
fn poke(tab: BrowserTab, pointer: Pointer, place: (F64, F64)) {
  // While the help is open, a test can point only by way of that.
  top = css(if tab.count(css("dialog")) > 0 { "dialog" } else { "html" })
  corner = tab.bounding_box(top)
  (x, y) = (place.0 - corner.x, place.1 - corner.y)
  match pointer {
    :mouse => {
      tab.point_at(top, x, y)
      tab.pointer_down()
      tab.pointer_up()
    }
    :finger => {
      tab.finger_down(top, x, y)
      tab.finger_up()
    }
  }
}

fn poke_twice(tab: BrowserTab, pointer: Pointer, place: (F64, F64)) {
  poke(tab, pointer, place)
  wait(100ms)
  poke(tab, pointer, place)
}

fn middle_of(box: BoundingBox) -> (F64, F64) { (box.x + box.width / 2.0, box.y + box.height / 2.0) }

// The newest line is "Karo gives up the mill tree…".
fn open_after_a_snap() -> BrowserTab {
  tab = open_village(speed: 4)
  play_to(tab, 1100)
  tab.press("c")
  play_to(tab, 1200)
  tab
}

test "a double click on a line of news plays its story, and drops nothing" {
  set_time_limit(15m)
  (pointer, place) =
    each((Pointer.mouse, (420.0, 24.0)), (:finger, (100.0, 150.0)), (:finger, (290.0, 120.0)))
  tab = open_after_a_snap()
  if pointer == :finger { tab.resize(390, 844) }
  poke_twice(tab, pointer, place)
  expect tab.texts(css("h2")) == ["Karo"] and tab.is_visible("Pause")
  expect census(tab).starts_with("417 persimmons") and behind(tab).first() == "0:10 behind"
  expect marks(tab, "snaps") == [1100]
}

test "a second click that comes a whole second later hangs a string" {
  set_time_limit(15m)
  tab = open_after_a_snap()
  poke(tab, :mouse, (420.0, 24.0))
  wait(1s)
  poke(tab, :mouse, (420.0, 24.0))
  expect census(tab).starts_with("429 persimmons") and behind(tab) == []
}

test "a double click on Back to now, or on the card's close button, hangs no string" {
  set_time_limit(15m)
  tab = open_village(speed: 4)
  play_to(tab, 600)
  for key in ["o", "["] { tab.press(key) }
  poke_twice(tab, :mouse, middle_of(tab.bounding_box("Stop watching")))
  expect tab.count(css("h2")) == 0 and census(tab).starts_with("417 persimmons")
  expect behind(tab).first() == "0:10 behind"

  play_to(tab, 1200)
  tab.press("[")
  poke_twice(tab, :mouse, middle_of(tab.bounding_box("Back to now")))
  expect tick_of(tab) == 1200 and census(tab).starts_with("415 persimmons")
}

test "a double click on the speed button counts twice" {
  set_time_limit(15m)
  tab = open_village(speed: 4)
  tab.press("f")
  poke_twice(tab, each(Pointer.mouse, :finger), middle_of(tab.bounding_box("Speed 1×")))
  expect tab.is_visible("Speed 4×")
}

// ## Any button, whatever comes to lie under the pointer

// In any winter, these keys bring up those buttons.
table Showing | keys: Str           | buttons: Str {
  toolbar     | "[ h"               | ".toolbar button"
  news        | "["                 | ".news button, .behind button"
  card        | "o ["               | ".card-of-bird button, .behind button, .take-down:disabled"
  notice      | "h h h h h h h h h" | ".toast button"
  help        | "?"                 | "dialog button"
}

fn set_up(tab: BrowserTab, showing: Showing) {
  for key in ["escape", "shift+n"] { tab.press(key) }
  set_speed(tab, 4)
  play_to(tab, 2400)
  for key in showing.keys.split(' ') { tab.press(key) }
  if showing == :help { tab.focus("Back to the village") }
  wait(600ms)
}

fn is_inside(place: (F64, F64), box: BoundingBox) -> Bool {
  box.overlaps(BoundingBox { x: place.0 - 1.0, y: place.1 - 1.0, width: 2.0, height: 2.0 })
}

test "no second click near a button does anything, unless it's on that button" {
  // Each run takes about four minutes, since it sets the page up afresh for every button.
  set_time_limit(30m)
  (pointer, width, height) = each((Pointer.mouse, 800, 500), (:finger, 390, 844))
  tab = open_village(width, height, speed: 4, is_phone: pointer == :finger)
  for showing in Showing.all {
    var number = 0
    loop {
      set_up(tab, showing)
      box = tab.bounding_boxes(css(showing.buttons)).get(number) else break
      number += 1

      // The first click is near a corner, so that the second can reach the button's neighbors.
      (x, y) = (box.x + 6.0, box.y + 6.0)
      poke(tab, pointer, (x, y))
      wait(450ms)
      is_still_there = tab.bounding_boxes(css("button")).has(box)
      before = (tab.screen(), tick_of(tab))
      for (across, down) in [(0.0, 0.0), (-17.0, 0.0), (0.0, -19.0), (-13.0, -13.0), (13.0, 13.0)] {
        place = (max(x + across, 0.0), max(y + down, 0.0))
        if is_still_there and is_inside(place, box) { continue }
        poke(tab, pointer, place)
        expect (tab.screen(), tick_of(tab)) == before
      }
    }
  }
}

test "a second click counts once it's over half a second later, or over twenty pixels away" {
  set_time_limit(15m)
  tab = open_village(speed: 4)
  play_to(tab, 60)
  for (later, below, strings) in [(490ms, 20.0, 0), (510ms, 20.0, 1), (100ms, 21.0, 1)] {
    wait(1s)
    tab.press("[")
    (x, y) = middle_of(tab.bounding_box("Back to now"))
    poke(tab, :mouse, (x.round(), y.round()))
    wait(later)
    poke(tab, :mouse, (x.round(), y.round() + below))
    expect census(tab).starts_with("{417 + 12 * strings} persimmons")
    tab.press("x")
  }
}

test "a key or a drag that comes just after a click still counts" {
  set_time_limit(15m)
  tab = open_village(speed: 4)
  play_to(tab, 2400)
  tab.press("[")
  (box, strip) = (tab.bounding_box("Back to now"), tab.bounding_box(css(".history")))
  poke(tab, :mouse, (box.x + 6.0, box.y + 1.0))
  tab.point_at(css("html"), box.x + 6.0, box.y - 18.5)
  tab.pointer_down()
  expect tick_of(tab) == 2400
  tab.press_in("Speed 4×", "enter")
  expect tab.is_visible("Speed 1×")
  tab.point_at(css("html"), strip.x, strip.y)
  expect tick_of(tab) < 100
}

test "a double click on How it works leaves it open, and a later click outside closes it" {
  set_time_limit(15m)
  tab = open_village(800, 1200, speed: 4)
  place = middle_of(tab.bounding_box("How it works"))
  poke_twice(tab, :mouse, place)
  expect tab.texts(css("h2")) == ["How it works"]
  wait(1s)
  poke(tab, :mouse, place)
  expect tab.count(css("h2")) == 0
}
