// What the panels say. page/words.tests has the rules for their words.
import shading { vec2 }
import test_tabs { css, open_tab, wait }
import ./helpers/driving { open_village, play_to, point_at_tick, skip, tap, tap_pixel }
import ./helpers/looking { color_at, is_dark, is_orange }
import ./helpers/reading { card, news, ninth_string_notice, persimmons, tick_of }
import ./page/words
import ./world/helpers { old_tree, run_for }
import ./world/village
import ./world/world { World }

with test_tabs

test "the panels count the fruit and the birds, and tell the news" {
  set_time_limit(15m)
  tab = open_village(is_drawn: true)
  expect tab.texts(css(".season")) == ["10 days to spring"]
  expect tab.texts(css(".census li")) == ["417 persimmons", "7 owners", "41 wanderers"]
  expect news(tab) == []

  var world = World(1)
  stories = run_for(edit world, 32).filter_map(event => words.story_of(event, world))
  skip(tab, 32s)
  expect news(tab) == stories.reversed()[..3].map(story => story.text)
  expect tab.texts(css(".census li"))[1] == "{world.claims.held.size} owners"
}

test "a tap hangs a string there, and a ninth is refused" {
  set_time_limit(15m)
  tab = open_village(is_drawn: true)
  (spot, fruit) = (vec2(120, 42), vec2(116.7, 43.3))
  expect not is_orange(color_at(tab, fruit))
  tap(tab, spot)
  wait(20ms)
  expect is_orange(color_at(tab, fruit))
  bamboo = color_at(tab, spot - vec2(1.6, 5))
  expect Int(bamboo.g) > Int(bamboo.b) + 30

  tab.set_gpu_drawing(false)
  for _ in 0..7 { tab.click("Hang a string") }
  expect not tab.is_visible(ninth_string_notice)
  tab.click("Hang a string")
  expect tab.is_visible(ninth_string_notice)
}

test "the hint outlasts a right click and a cold snap, and goes for good with a tap or a card" {
  set_time_limit(15m)
  hint = "Tap the snow to hang persimmons, or a bird to see what it's thinking."
  tab = open_village(speed: 4)
  play_to(tab, 600)
  tab.point_at(css("canvas"), 480, 168)
  tab.right_click(css("canvas"))
  point_at_tick(tab, 240)
  tab.right_click(css(".history"))
  expect persimmons(tab) == "417 persimmons" and tick_of(tab) == 600 and tab.is_visible(hint)
  tab.press("c")
  expect tab.attribute("Cold snap", "aria-pressed") == "true" and tab.is_visible(hint)

  if each(false, true) { tab.press("o") } else { tap_pixel(tab, 480, 168) }
  expect not tab.is_visible(hint)
  tab.press("shift+n")
  expect tick_of(tab) == 0 and not tab.is_visible(hint)
}

test "the help opens at its beginning, however short the window is" {
  tab = open_tab("/")
  (width, height) = each((740, 360), (360, 400), (1280, 560))
  tab.resize(width, height)
  tab.press("?")
  wait(1s)
  expect tab.bounding_box(css("dialog h2")).y > tab.bounding_box(css("dialog")).y
}

// ## The card

test "a tap on a claim shows its owner's sums, and marks the owner in the picture" {
  set_time_limit(15m)
  tab = open_village(is_drawn: true)
  world = World(1)
  tap(tab, village.plots[old_tree].crown)
  wait(20ms)
  expect tab.texts(css("h2")) == ["Nona"]
  expect tab.texts(css(".standing")) == ["owner of the old tree"]

  // The tree has 720 bites, of which the owner counts on one in 24, and a meal of three besides.
  expect tab.texts(css(".amount"))[1..] == ["0.0 bites", "33.0 bites"]
  marker = world.birds[old_tree].body.at - vec2(0, 5.6)
  expect is_dark(color_at(tab, marker))

  tab.click("Stop watching")
  wait(20ms)
  expect tab.count(css("h2")) == 0 and not is_dark(color_at(tab, marker))
}

test "the card says who a bird is, and what it's doing to whom" {
  set_time_limit(15m)
  tab = open_village(speed: 4)
  play_to(tab, 690)
  tap_pixel(tab, 251, 209)
  expect card(tab) == ["Mita", "owner of the lane tree", "Chasing Yuna."]
  tap_pixel(tab, 317, 237)
  expect card(tab) == ["Miri", "a bold wanderer", "Being driven from the shrine tree."]
  tap_pixel(tab, 556, 138)
  expect card(tab) == ["Chizu", "a wary wanderer", "Flying at the mill tree in a flock of 11."]

  play_to(tab, 840)
  expect card(tab) == ["Chizu", "a wary wanderer", "Raiding Karo's claim."]
  play_to(tab, 960)
  tap_pixel(tab, 601, 194)
  expect card(tab) == ["Karo", "a wary wanderer", "Feasting on unguarded fruit."]
}

test "a bird that can find no food is said to be hungry, and its card closes once it has left" {
  set_time_limit(15m)
  tab = open_village(speed: 4)
  for tick in [22_500, 24_000, 25_500] {
    play_to(tab, tick)
    tab.press("c")
  }

  play_to(tab, 26_700)
  tap_pixel(tab, 773, 294)
  with_reserve = css("h2, .activity, .amount")
  expect tab.texts(with_reserve) == ["Same", "Hungry, and looking for food.", "1.4 bites"]
  play_to(tab, 27_167)
  expect tab.texts(with_reserve) == ["Same", "Hungry, and looking for food.", "0.0 bites"]

  for tick in [27_168, 27_300] {
    play_to(tab, tick)
    expect tab.texts(css("h2, .activity")) == ["Same", "Leaving the village."]
  }

  play_to(tab, 27_600)
  expect card(tab) == [] and news(tab).size == 3
}

test "a bird isn't said to be dozing until it has landed" {
  set_time_limit(15m)
  tab = open_village(speed: 4)
  play_to(tab, 5200)
  tap_pixel(tab, 563, 393)
  expect tab.texts(css("h2, .activity")) == ["Rina", "Flying to a perch."]
  play_to(tab, 5300)
  expect tab.texts(css("h2, .activity")) == ["Rina", "Dozing until dawn."]
}
