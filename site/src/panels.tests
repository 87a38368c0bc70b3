// What the panels say. page/words.tests has the rules for their words.
import shading { vec2 }
import test_tabs { BrowserTab, css, open_tab, wait }
import ./helpers/driving { open_village, play_to, skip, tap, tap_pixel }
import ./helpers/looking { color_at, is_dark, is_orange }
import ./helpers/reading { news, ninth_string_notice }
import ./page/words
import ./world/helpers { old_tree, run_for }
import ./world/village
import ./world/world { World }

with test_tabs

test "the panels count the fruit and the birds, and tell the news" {
  set_time_limit(480s)
  tab = open_village(is_drawn: true)
  expect tab.texts(css(".season")) == ["10 days to spring"]
  expect tab.texts(css(".census li")) == ["417 persimmons", "7 owners", "41 wanderers"]
  expect news(tab) == []

  var world = World(1)
  stories = run_for(edit world, 32).filter_map(event => words.story_of(event, world))
  skip(tab, 32s)
  expect news(tab) == stories.reversed()[..3].map(story => story.text)
  expect tab.texts(css(".census li"))[1] == "{world.claims.held.size} owners"
}

test "a tap hangs a string there, and a ninth is refused" {
  set_time_limit(480s)
  tab = open_village(is_drawn: true)
  (spot, fruit) = (vec2(120, 42), vec2(116.7, 43.3))
  expect not is_orange(color_at(tab, fruit))
  tap(tab, spot)
  wait(20ms)
  expect is_orange(color_at(tab, fruit))
  bamboo = color_at(tab, spot - vec2(1.6, 5))
  expect Int(bamboo.g) > Int(bamboo.b) + 30

  tab.set_gpu_drawing(false)
  for _ in 0..7 { tab.click("Hang a string") }
  expect not tab.is_visible(ninth_string_notice)
  tab.click("Hang a string")
  expect tab.is_visible(ninth_string_notice)
}

test "the help opens at its beginning, however short the window is" {
  tab = open_tab("/")
  (width, height) = each((740, 360), (360, 400), (1280, 560))
  tab.resize(width, height)
  tab.press("?")
  wait(1s)
  expect tab.bounding_box(css("dialog h2")).y > tab.bounding_box(css("dialog")).y
}

// ## The card

// The bird's name, what it's doing, and its reserve.
fn card(tab: BrowserTab) -> List<Text> { tab.texts(css("h2, .activity, .amount")) }

test "a tap on a claim shows its owner's sums, and marks the owner in the picture" {
  set_time_limit(480s)
  tab = open_village(is_drawn: true)
  world = World(1)
  tap(tab, village.plots[old_tree].crown)
  wait(20ms)
  expect tab.texts(css("h2")) == ["Nona"]
  expect tab.texts(css(".standing")) == ["owner of the old tree"]

  // The tree has 720 bites, of which the owner counts on one in 24, and a meal of three besides.
  expect tab.texts(css(".amount"))[1..] == ["0.0 bites", "33.0 bites"]
  marker = world.birds[old_tree].body.at - vec2(0, 5.6)
  expect is_dark(color_at(tab, marker))

  tab.click("Stop watching")
  wait(20ms)
  expect tab.count(css("h2")) == 0 and not is_dark(color_at(tab, marker))
}

test "a bird that can find no food is said to be hungry" {
  set_time_limit(1920s)
  tab = open_village(speed: 4)
  for tick in [22_500, 24_000, 25_500] {
    play_to(tab, tick)
    tab.press("c")
  }

  play_to(tab, 26_700)
  tap_pixel(tab, 773, 294)
  expect card(tab) == ["Same", "Hungry, and looking for food.", "1.4 bites"]
  play_to(tab, 27_167)
  expect card(tab) == ["Same", "Hungry, and looking for food.", "0.0 bites"]
}

test "a bird isn't said to be dozing until it has landed" {
  set_time_limit(480s)
  tab = open_village(speed: 4)
  play_to(tab, 5200)
  tap_pixel(tab, 563, 393)
  expect card(tab)[..2] == ["Rina", "Flying to a perch."]
  play_to(tab, 5300)
  expect card(tab)[..2] == ["Rina", "Dozing until dawn."]
}
