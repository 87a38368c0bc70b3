// The panels on a phone's screen, upright and sideways.
import test_tabs { BoundingBox, BrowserTab, css, wait }
import ./going_back { open_undrawn, play_to }

with test_tabs

const sizes: List<(Int, Int)> = [(320, 568), (390, 844), (568, 320), (667, 375)]

// Expects each of these to be whole in the window, and clear of the others.
fn expect_apart(boxes: [BoundingBox], width: Int, height: Int) {
  for number, box in boxes {
    expect box.x >= 0.0 and box.x + box.width <= F64(width)
    expect box.y >= 0.0 and box.y + box.height <= F64(height)
    expect boxes[..number].filter(other => other.overlaps(box)) == []
  }
}

test "the card is clear of the offers to go on, and of the farewell" {
  set_time_limit(900s)
  tab = open_undrawn(800, 500, is_phone: true)
  play_to(tab, 1200)
  for key in ["o", "["] { tab.press(key) }
  for (width, height) in sizes {
    tab.resize(width, height)
    boxes = tab.bounding_boxes(css(".card-of-bird, .behind > *"))
    expect boxes.size == 4 and not tab.overflows_horizontally(css(".behind, .behind > *"))
    expect_apart(boxes, width, height)
  }

  play_to(tab, 28_790)
  tab.press("o")
  into_spring(tab)
  for (width, height) in sizes {
    tab.resize(width, height)
    boxes = tab.bounding_boxes(css(".card-of-bird, .caption"))
    expect boxes.size == 2
    expect_apart(boxes, width, height)
  }
}

// Plays 70 ticks, and pauses.
fn into_spring(tab: BrowserTab) {
  for key in ["f", "p"] { tab.press(key) }
  wait(1s * 70 / 60)
  tab.press("p")
  expect tab.texts(css(".season")) == ["Spring"]
}
