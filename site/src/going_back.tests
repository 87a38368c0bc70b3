// Going back in the winter, by the page's own controls. page/timeline.tests has the rules.
import shading { vec2 }
import test_tabs { css, role, wait }
import ./helpers/driving { open_village, play_to, point_at_tick, tap, tap_tick }
import ./helpers/looking { color_at, gaps_in_ring, is_dark, picture, wing_of }
import ./helpers/reading { behind, census, marks, news, ninth_string_notice, tick_of }
import ./page/words
import ./world/helpers { old_tree, run_for }
import ./world/village
import ./world/world { World }

with test_tabs

test "the brackets jump ten seconds back and on, as far as the furthest moment" {
  set_time_limit(15m)
  tab = open_village(speed: 4)
  play_to(tab, 3600)
  (colors, screen) = (picture(tab), tab.screen())
  expect census(tab) == "396 persimmons, 7 owners, 41 wanderers" and behind(tab) == []

  for _ in 0..2 { tab.press("[") }
  expect picture(tab)[4].b < 130 and tab.is_visible("Play") and tick_of(tab) == 2400
  expect census(tab) == "407 persimmons, 6 owners, 42 wanderers"
  expect behind(tab) == ["0:20 behind", "Back to now", "Start afresh from here"]
  expect news(tab)[0] == "Suki gives up the stream tree after spending 3.0 bites to save 1."

  for _ in 0..3 { tab.press("]") }
  expect picture(tab) == colors and tab.screen() == screen and tick_of(tab) == 3600
}

test "a line of news plays from five seconds before its story, watching its bird" {
  set_time_limit(15m)
  tab = open_village(speed: 4)
  play_to(tab, 1200)
  story = "Karo gives up the mill tree after spending 2.8 bites to save 2."
  if each(false, true) {
    tab.press_in(story, "enter")
  } else {
    tab.press("p")
    tab.click(story)
  }

  expect tick_of(tab) == 595 and tab.is_visible("Speed 1×") and tab.is_visible("Pause")
  expect tab.texts(css("h2, .standing")) == ["Karo", "owner of the mill tree"]

  tab.press("escape")
  for (tick, line) in [(701, "A flock of 11 falls on Karo at the mill tree."), (895, story)] {
    play_to(tab, tick - 1)
    expect news(tab).first() != line
    play_to(tab, tick)
    expect news(tab).first() == line
  }

  // The ring is still at the border that Karo had a tick ago, and is in shreds.
  var world = World(1)
  for _ in 0..894 { world.step() }
  _ = picture(tab)
  expect 15 <= gaps_in_ring(tab, world.claims.held[0].circle) <= 25
  expect behind(tab)[0] == "0:06 behind"
}

test "a story from the first five seconds plays from the start" {
  set_time_limit(15m)
  tab = open_village(speed: 4)
  play_to(tab, 30)
  tap(tab, vec2(120, 42))
  play_to(tab, 290)
  tab.click(css(".news button", showing: "claims a string"))
  expect tick_of(tab) == 0 and tab.count(css("h2")) == 1
}

test "a snap comes again by itself, and leaves a thin line once it's dropped from the spring" {
  set_time_limit(15m)
  tab = open_village(speed: 4)
  play_to(tab, 2700)
  tab.click("Cold snap")
  play_to(tab, 3600)
  (colors, screen) = (picture(tab), tab.screen())
  expect census(tab) == "385 persimmons, 3 owners, 81 wanderers" and colors[0].r > 170

  tap_tick(tab, 2400)
  expect tick_of(tab) == 2400 and picture(tab)[0].r < 100
  expect marks(tab, "snaps") == [2700] and marks(tab, "strings") == []
  expect tab.attribute(css(".ahead"), "x") == "20" and tab.attribute(css(".ahead"), "width") == "10"
  expect tab.count(css(".history .cold")) == 7
  play_to(tab, 3600)
  expect picture(tab) == colors and tab.screen() == screen and tab.count(css(".ahead")) == 0

  // The strip's right end is the first tick of spring, and a snap is refused there.
  play_to(tab, 28_700)
  tab.press("p")
  wait(500ms)
  tab.press("p")
  tab.point_at(css(".timeline"), tab.bounding_box(css(".timeline")).width + 5.0, 12.0)
  tab.pointer_down()
  tab.pointer_up()
  tab.press("c")
  tab.press("h")
  expect behind(tab)[0] == "0:01 behind" and tab.count(css("polyline")) == 0
  expect tab.texts(css(".caption"))
    == ["The village saw 47 thrushes through to spring, and 2 had to leave hungry."]

  tap_tick(tab, 2700)
  expect tick_of(tab) == 2700 and tab.attribute("Cold snap", "aria-pressed") == "false"
  tab.click("Start afresh from here")
  expect behind(tab) == [] and marks(tab, "snaps") == []
  play_to(tab, 3600)
  expect census(tab) == "396 persimmons, 7 owners, 41 wanderers"
  expect (tab.attribute(css("polyline"), "points") else "").contains(" 30,-3 31,-3 ")
  expect tab.count(css(".history .cold")) == 0

  tab.press("shift+n")
  expect tab.count(css("polyline")) == 0 and behind(tab) == []
}

test "a string comes again at its own tick and place, and a new one takes over from it" {
  set_time_limit(15m)
  tab = open_village(speed: 4)
  play_to(tab, 600)
  tab.click("Hang a string")
  play_to(tab, 1200)
  (colors, screen) = (picture(tab), tab.screen())

  // The string stays where it was in the village, wherever the viewer is looking.
  for _ in 0..2 {
    for key in ["[", "+", "left"] { tab.press(key) }
    expect census(tab).starts_with("417 persimmons") and marks(tab, "strings") == [600]
    play_to(tab, 601)
    expect census(tab).starts_with("429 persimmons")
    play_to(tab, 1200)
    tab.press("0")
    expect picture(tab) == colors and tab.screen() == screen
  }

  tap_tick(tab, 300)
  tab.click("Hang a string")
  expect behind(tab) == [] and marks(tab, "strings") == [300] and tab.count(css("polyline")) == 1
}

test "a ninth string is refused while behind, and drops nothing" {
  set_time_limit(15m)
  tab = open_village(speed: 4)
  play_to(tab, 60)
  for _ in 0..8 { tab.click("Hang a string") }
  play_to(tab, 600)
  (colors, screen) = (picture(tab), tab.screen())

  tap_tick(tab, 290)
  tab.click("Hang a string")
  expect tab.is_visible(ninth_string_notice)
  expect tick_of(tab) == 290 and behind(tab)[0] == "0:06 behind"
  tab.click("Back to now")
  expect picture(tab) == colors and tab.screen() == screen
}

test "the second winter goes back only to its own start, where there's no white fade" {
  set_time_limit(15m)
  tab = open_village(speed: 4)
  play_to(tab, 120)
  tab.press("[")
  tab.click("Start afresh from here")
  tab.press("p")
  tab.set_frame_rate(4)
  wait(126750ms)
  play_to(tab, 240)

  for _ in 0..2 { tab.press("[") }
  expect tick_of(tab) == 0 and behind(tab)[0] == "0:04 behind"
  expect census(tab) == "417 persimmons, 7 owners, 41 wanderers"
  expect tab.count(css(".news li, polyline")) == 0
  _ = picture(tab)
  expect is_dark(color_at(tab, village.plots[old_tree].foot - vec2(0, 1.5)))
}

test "a drag stops at the furthest moment, and keeps the zoom and a bird that's there at its end" {
  set_time_limit(15m)
  tab = open_village(speed: 4)
  play_to(tab, 60)
  tab.press("c")
  play_to(tab, 1200)

  // This bird came down from the hills with the cold.
  var world = World(1)
  _ = run_for(edit world, 1)
  world.calendar.bring_cold_snap()
  _ = run_for(edit world, 19)
  id = 48 + (world.birds[48..].find_where(bird => bird.body.is_perched()) else panic("one landed"))
  tap(tab, wing_of(world.birds[id].body.at))
  tab.press("+")
  colors = picture(tab)
  point_at_tick(tab, 1100)
  tab.pointer_down()
  for tick in [1140, 30, 9000] {
    point_at_tick(tab, tick)
    expect tick_of(tab) == min(tick, 1200)
    expect tab.texts(css("h2")).first() == (if tick > 60 { words.name_of(id) } else { none })
  }

  tab.pointer_up()
  point_at_tick(tab, 600)
  expect picture(tab) == colors and tab.is_visible("Speed 4×")

  for key in ["[", "[", "]", "]"] { tab.press(key) }
  expect tab.texts(css("h2")) == []
  tab.press("o")
  for key in ["[", "o", "-", "p"] { tab.press(key) }
  watched = tab.texts(css("h2"))
  tab.press("[")
  expect tab.texts(css("h2")) == watched and watched.size == 1
  expect behind(tab)[0] == "0:20 behind" and tab.is_visible("Pause")
}

test "the strip's tip doesn't cover how far behind the viewer is, or the offers" {
  set_time_limit(15m)
  tab = open_village(speed: 4)
  play_to(tab, 60)
  tab.press("[")
  tab.hover(css(".history"))
  wait(400ms)
  expect not tab.bounding_box(role(:tooltip)).overlaps(tab.bounding_box(css(".behind p")))

  // It does cover the counts, so it goes while the viewer drags.
  tab.pointer_down()
  point_at_tick(tab, 30)
  wait(400ms)
  expect not tab.is_visible(role(:tooltip))
}
