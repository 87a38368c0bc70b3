// Taking a string down, by the page's own controls. world/strings.tests has the rules.
import shading { Vec2, vec2 }
import test_tabs { BrowserTab, css, wait }
import ./helpers/driving { into_spring, open_village, play_to, tap, tap_tick, watch_owner }
import ./helpers/looking { color_at, is_orange, picture }
import ./helpers/reading { behind, census, marks, news, ninth_string_notice, persimmons, tick_of }

with test_tabs

const button = "Take a string down"

// These are pixels (480, 168) and (280, 168).
const right_place = vec2(120, 42)
const left_place = vec2(70, 42)

// Draws a frame, and says whether it has the fruit of a string at this place, and its rack's bar.
fn string_seen(tab: BrowserTab, place: Vec2) -> (Bool, Bool) {
  tab.set_gpu_drawing(true)
  wait(20ms)
  (fruit, bar) = (color_at(tab, place + vec2(-3.3, 1.3)), color_at(tab, place - vec2(1.6, 5)))
  tab.set_gpu_drawing(false)
  (is_orange(fruit), Int(bar.g) > Int(bar.b) + 30)
}

test "the button takes a string down at once with its rack, and is grayed out with none up" {
  set_time_limit(15m)
  tab = open_village(speed: 4)
  play_to(tab, 600)
  screen = tab.screen()
  expect persimmons(tab) == "417 persimmons" and tab.is_disabled(button)
  tab.press("x")
  expect tab.screen() == screen

  tap(tab, right_place)
  expect persimmons(tab) == "429 persimmons"
  play_to(tab, 605)
  expect string_seen(tab, right_place) == (true, true)
  tab.click(button)
  expect census(tab) == "417 persimmons, 7 owners, 41 wanderers" and tab.is_disabled(button)
  expect string_seen(tab, right_place) == (false, false)

  // The button had the focus when it was grayed out, and the keys still work.
  tab.press("h")
  expect persimmons(tab) == "429 persimmons"
}

test "while a tree's owner is watched, the newest string goes, and then the one before" {
  set_time_limit(15m)
  tab = open_village(speed: 4)
  play_to(tab, 600)
  for place in [right_place, left_place] { tap(tab, place) }
  expect persimmons(tab) == "441 persimmons"
  for key in ["o", "x"] { tab.press(key) }
  expect persimmons(tab) == "429 persimmons"
  expect tab.texts(css("h2, .standing")) == ["Karo", "owner of the mill tree"]
  expect string_seen(tab, left_place) == (false, false)
  expect string_seen(tab, right_place) == (true, true)

  for _ in 0..2 {
    tab.press("x")
    expect persimmons(tab) == "417 persimmons"
  }

  expect string_seen(tab, right_place) == (false, false)
}

test "the watched owner's string goes, and goes again in a replay whoever is watched" {
  set_time_limit(15m)
  tab = open_village(speed: 4)
  play_to(tab, 60)
  tap(tab, right_place)
  play_to(tab, 300)
  for place in [left_place, right_place] { tap(tab, place) }
  expect tab.texts(css(".standing")) == ["owner of a string"]
  tab.press("x")
  expect string_seen(tab, right_place) == (false, false)
  expect string_seen(tab, left_place) == (true, true)

  tab.press("escape")
  play_to(tab, 360)
  (colors, screen) = (picture(tab), tab.screen())
  tap_tick(tab, 240)
  if each(false, true) { tab.press("o") }
  play_to(tab, 360)
  tab.press("escape")
  expect picture(tab) == colors and tab.screen() == screen
  expect string_seen(tab, right_place) == (false, false)
}

test "taking a string down clears the notice about a ninth, and makes room for another" {
  set_time_limit(15m)
  tab = open_village(speed: 4)
  play_to(tab, 60)
  for _ in 0..9 { tab.click("Hang a string") }
  expect persimmons(tab) == "513 persimmons" and tab.is_visible(ninth_string_notice)
  tab.press("x")
  expect persimmons(tab) == "501 persimmons" and not tab.is_visible(ninth_string_notice)
  tab.click("Hang a string")
  expect persimmons(tab) == "513 persimmons" and not tab.is_visible(ninth_string_notice)
}

test "a string that's taken down in a replay clears the notice too" {
  set_time_limit(15m)
  tab = open_village(speed: 4)
  play_to(tab, 60)
  for _ in 0..8 { tab.press("h") }
  play_to(tab, 120)
  tab.press("x")
  play_to(tab, 180)
  tap_tick(tab, 100)
  tab.press("h")
  play_to(tab, 120)
  expect tab.is_visible(ninth_string_notice)
  play_to(tab, 121)
  expect not tab.is_visible(ninth_string_notice) and behind(tab)[0] == "0:01 behind"
}

test "a string is hung and taken down again at the same ticks, and the strip marks both" {
  set_time_limit(15m)
  tab = open_village(speed: 4)
  play_to(tab, 600)
  tap(tab, right_place)
  play_to(tab, 605)
  tab.click(button)
  play_to(tab, 1200)
  (colors, screen) = (picture(tab), tab.screen())
  for _ in 0..2 {
    tab.press("[")
    expect persimmons(tab) == "417 persimmons"
    expect marks(tab, "strings") == [600] and marks(tab, "taken-down") == [605]
    for tick in 601..=606 {
      play_to(tab, tick)
      expect persimmons(tab) == (if tick <= 605 { "429 persimmons" } else { "417 persimmons" })
    }

    play_to(tab, 1200)
    expect picture(tab) == colors and tab.screen() == screen
  }
}

test "while behind, X drops what's ahead only if it takes a string down" {
  set_time_limit(15m)
  tab = open_village(speed: 4)
  play_to(tab, 600)
  tap(tab, right_place)
  play_to(tab, 1200)
  tap_tick(tab, 300)
  tab.press("x")
  expect behind(tab)[0] == "0:15 behind" and tab.count(css("polyline")) == 0

  play_to(tab, 605)
  tab.press("x")
  expect persimmons(tab) == "417 persimmons" and behind(tab) == []
  expect tab.count(css("polyline")) == 1 and marks(tab, "taken-down") == [605]
}

test "an owner that's left with no fruit gives up as its string goes, and once in a replay" {
  set_time_limit(15m)
  tab = open_village(speed: 4)
  play_to(tab, 60)
  tap(tab, right_place)
  play_to(tab, 3000)
  watch_owner(tab, "Kaki")
  tab.press("x")
  expect tick_of(tab) == 3000 and census(tab) == "403 persimmons, 7 owners, 41 wanderers"
  expect tab.texts(css(".standing"))[0].ends_with("wanderer")
  tab.press("escape")
  story = "Kaki has nothing left to guard."
  expect news(tab)[0] == story

  play_to(tab, 3600)
  tab.press("[")
  expect census(tab).starts_with("415 persimmons, 8 owners") and not news(tab).has(story)
  play_to(tab, 3001)
  expect census(tab).contains(" 7 owners") and news(tab).count(line => line == story) == 1
}

test "an owner whose cost is left above its saving gives up as its string goes" {
  set_time_limit(15m)
  tab = open_village(speed: 4)
  play_to(tab, 60)
  tap(tab, vec2(170, 42))
  play_to(tab, 4420)
  tab.press("x")
  expect tick_of(tab) == 4420 and census(tab) == "376 persimmons, 5 owners, 43 wanderers"
  expect news(tab)[0] == "Sabo gives up the mill tree after spending 1.6 bites to save none."
}

test "an owner that has outlived its string loses the one that it's guarding now" {
  set_time_limit(15m)
  tab = open_village(speed: 4)
  for (tick, place) in [(60, vec2(185, 74)), (660, vec2(198, 74)), (19_700, left_place)] {
    play_to(tab, tick)
    tap(tab, place)
  }

  expect persimmons(tab) == "225 persimmons"
  watch_owner(tab, "Riro")
  expect tab.texts(css(".standing")) == ["owner of a string"]
  tab.press("x")
  expect census(tab) == "220 persimmons, 7 owners, 41 wanderers"
}

test "an owner that's left with part of a tree is that tree's owner, and keeps its color" {
  set_time_limit(15m)
  tab = open_village(speed: 4)
  play_to(tab, 60)
  tap(tab, vec2(30, 42))
  play_to(tab, 1500)
  watch_owner(tab, "Riro")
  color = tab.attribute(css(".card-of-bird .swatch circle"), "stroke")
  tab.press("x")
  expect census(tab).contains(" 7 owners")
  expect tab.texts(css(".standing")) == ["owner of the lane tree"]
  expect tab.attribute(css(".card-of-bird .swatch circle"), "stroke") == color

  tab.press("escape")
  play_to(tab, 12_326)
  expect persimmons(tab) == "284 persimmons"
  expect news(tab)[0] == "A flock of 7 falls on Riro at the lane tree."
  expect tab.attribute(css(".news li:first-child circle"), "stroke") == color
  play_to(tab, 12_955)
  expect news(tab)[0] == "A flock of 7 finds no room at the lane tree."
}

test "three marks in one tick are each at a height of their own" {
  set_time_limit(15m)
  tab = open_village(speed: 4)
  play_to(tab, 600)
  for key in ["h", "x", "c"] { tab.press(key) }

  // The strip is 8 units tall and 24 pixels, so these are 8 pixels apart, and each is 5 across.
  expect ["strings", "taken-down", "snaps"].map(kind => tab.attribute(css(".{kind}"), "d") else "")
    == ["M5.00,-1.36h0", "M5.00,-4.00h0", "M5.00,-6.64h0"]
}

test "no string can be taken down in spring" {
  set_time_limit(15m)
  tab = open_village(speed: 4)
  play_to(tab, 28_790)
  expect persimmons(tab) == "60 persimmons"
  tab.click("Hang a string")
  expect not tab.is_disabled(button)

  into_spring(tab)
  expect tab.is_disabled(button)
  expect persimmons(tab) == "72 persimmons"
  tab.press("x")
  expect persimmons(tab) == "72 persimmons"
}
