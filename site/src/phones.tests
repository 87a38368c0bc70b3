// The panels on a phone's screen, upright and sideways.
import test_tabs { BoundingBox, BrowserTab, css, wait }
import ./helpers/driving { into_spring, open_village, play_to }
import ./helpers/reading { persimmons, tick_of }
import ./world/helpers { strip }

with test_tabs

const take_down = "Take a string down"
const sizes: List<(Int, Int)> = [(320, 568), (390, 844), (568, 320), (667, 375)]

// Expects each of these to be whole in the window, and clear of the others.
fn expect_apart(boxes: [BoundingBox], width: Int, height: Int) {
  for number, box in boxes {
    expect box.x >= 0.0 and box.x + box.width <= F64(width)
    expect box.y >= 0.0 and box.y + box.height <= F64(height)
    expect boxes[..number].filter(other => other.overlaps(box)) == []
  }
}

test "the card is clear of the offers to go on, and of the farewell" {
  // This takes four to seven minutes, since it plays a whole winter and resizes the window often.
  set_time_limit(30m)
  tab = open_village(speed: 4, is_phone: true)
  play_to(tab, 1200)
  for key in ["o", "["] { tab.press(key) }
  for (width, height) in sizes {
    tab.resize(width, height)
    boxes = tab.bounding_boxes(css(".card-of-bird, .behind > *"))
    expect boxes.size == 4 and not tab.overflows_horizontally(css(".behind, .behind > *"))
    expect_apart(boxes, width, height)
  }

  play_to(tab, 28_790)
  tab.press("o")
  into_spring(tab)
  for (width, height) in sizes {
    tab.resize(width, height)
    boxes = tab.bounding_boxes(css(".card-of-bird, .caption"))
    expect boxes.size == 2
    expect_apart(boxes, width, height)
  }
}

test "all six buttons fit on a phone, and each is wide enough for a finger" {
  set_time_limit(15m)
  tab = open_village(1280, 800, is_phone: true)
  tab.press("p")
  for width in [721, 720, 390, 389, 320] {
    tab.resize(width, 640)
    var edge = 0.0
    for label in ["Hang a string", take_down, "Cold snap", "Play", "Speed 1×", "How it works"] {
      box = tab.bounding_box(label)
      expect box.x >= edge and box.width >= 40.0 and not tab.overflows_horizontally(label)
      edge = box.x + box.width
    }

    expect edge <= F64(width)
  }

  tab.tap("Hang a string")
  expect persimmons(tab) == "429 persimmons"
  tab.tap(take_down)
  expect persimmons(tab) == "417 persimmons"
}

test "on a phone a finger drags along the strip, and the offers fit and cover nothing" {
  set_time_limit(15m)
  tab = open_village(320, 640, is_phone: true)
  play_to(tab, 1200)
  strip = tab.bounding_box(css(".history"))
  tab.finger_down(css(".history"), 2.0, -4.0)
  tab.finger_move(css(".history"), 8.0, 9.0)
  tab.finger_up()
  expect tick_of(tab) == 960 and tab.bounding_box(css(".history")) == strip
  expect not tab.overflows_horizontally(css(".almanac"))
  expect not tab.bounding_box(css(".almanac")).overlaps(tab.bounding_box(css(".news")))
  tab.tap("Back to now")
  expect tick_of(tab) == 1200
}

// ## Whichever panels are showing

// The names of those that are showing, once they've been checked at each size.
fn check_panels(tab: BrowserTab) -> Text {
  wait(500ms)
  for (width, height) in sizes {
    tab.resize(width, height)
    panels = css(".panel, .news li, .toast")
    boxes = tab.bounding_boxes(panels)
    expect_apart(boxes, width, height)
    expect not tab.overflows_horizontally(panels)
    if width > height {
      covered = boxes.sum(box => (box.width * box.height).ceil().to_int_clamped())
      expect covered * 5 <= width * height * 3
    }
  }

  kinds = ["behind", "card-of-bird", "news li", "caption", "toast"]
  kinds.filter(kind => tab.is_visible(css(".{kind}"))).join(", ")
}

test "no panel overlaps another or leaves the window, and sideways they leave two fifths clear" {
  set_time_limit(15m)
  tab = open_village(speed: 4, is_phone: each(true, false))
  check_help(tab)
  play_to(tab, 1800)
  expect check_panels(tab) == "news li, caption"

  // This snap gives the farewell its second sentence.
  tab.press("c")
  play_to(tab, 3000)
  tab.press("[")
  expect check_panels(tab) == "behind, news li, caption"

  play_to(tab, 28_700)
  for _ in 0..8 { tab.press("h") }
  play_to(tab, 28_790)
  tab.press("p")
  wait(2500ms)
  for key in ["p", "[", "h"] { tab.press(key) }
  expect check_panels(tab) == "behind, news li, toast"
  check_each_owner(tab)
  into_spring(tab)
  expect tab.has_text(css(".caption"), "Of those")
  expect check_panels(tab) == "behind, card-of-bird, caption, toast"
  tab.press("escape")
  expect check_panels(tab) == "behind, news li, caption, toast"
  tab.press("]")
  expect check_panels(tab) == "news li, caption"

  // Those owners had strings, and the trees have longer names.
  for key in ["shift+n", "f", "f"] { tab.press(key) }
  for _ in 0..8 { tab.press("h") }
  play_to(tab, 610)
  tab.press("[")
  check_each_owner(tab)
}

// Eight strings are up, so each H brings the notice back.
fn check_each_owner(tab: BrowserTab) {
  for _ in 0..8 {
    for key in ["o", "h"] { tab.press(key) }
    expect check_panels(tab) == "behind, card-of-bird, toast"
  }
}

// The help is meant to cover the rest.
fn check_help(tab: BrowserTab) {
  tab.press("?")
  for (width, height) in sizes {
    tab.resize(width, height)
    wait(500ms)
    expect_apart(tab.bounding_boxes(css("dialog")), width, height)
  }

  tab.press("escape")
}
