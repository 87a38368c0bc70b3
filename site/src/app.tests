// A winter from start to finish, and the one that follows it. Each other part of the page has a
// file of tests beside this one, and they share what's in helpers/.
import shading { vec2 }
import test_tabs { BrowserTab, css, wait }
import ./helpers/driving {
  into_spring, open_village, play_to, set_speed, skip, tap_pixel, tap_tick,
}
import ./helpers/looking { color_at, has_ring, is_dark, is_snow }
import ./helpers/reading { card, census, news, ninth_string_notice, persimmons, speed_of, tick_of }
import ./page/words
import ./scene/specks { Speck, Specks }
import ./world/helpers { old_tree, run_for }
import ./world/village
import ./world/world { World }

with test_tabs

test "README.md's example runs as it says" {
  set_time_limit(15m)
  tab = open_village(speed: 4)
  play_to(tab, 12 * 60)
  expect news(tab)[0] == "A flock of 11 falls on Karo at the mill tree."
  play_to(tab, 15 * 60)
  expect news(tab)[0] == "Karo gives up the mill tree after spending 2.8 bites to save 2."

  tab.click("A flock of 11 falls on Karo at the mill tree.")
  expect card(tab)[..2] == ["Karo", "owner of the mill tree"] and tab.is_visible("Pause")
  expect tab.texts(css("dt"))[1..] == ["Recent chases cost", "Expects to save"]
  play_to(tab, 12 * 60)
  expect tab.texts(css(".amount"))[1..] == ["1.9 bites", "21.0 bites"]
  play_to(tab, 15 * 60)
  expect card(tab)[..2] == ["Karo", "a wary wanderer"]
}

test "a winter of strings, taking down and a snap ends the same when it's played again" {
  set_time_limit(15m)
  tab = open_village(speed: 4)
  play_to(tab, 60)
  tap_pixel(tab, 480, 168)
  tap_pixel(tab, 120, 168)
  play_to(tab, 1500)
  tab.press("x")
  expect census(tab) == "426 persimmons, 8 owners, 40 wanderers"
  expect news(tab)[0] == "Riro has nothing left to guard."

  play_to(tab, 2700)
  tab.press("c")
  play_to(tab, 3000)
  tab.press("x")
  expect census(tab) == "405 persimmons, 5 owners, 79 wanderers"
  expect news(tab)[0] == "Kaki has nothing left to guard."

  play_to(tab, 9000)
  tap_pixel(tab, 280, 168)
  play_to(tab, 25_919)
  expect tab.texts(css(".season")) == ["2 days to spring"]
  play_to(tab, 25_920)
  expect tab.texts(css(".season")) == ["1 day to spring"] and persimmons(tab) == "62 persimmons"

  play_to(tab, 28_790)
  into_spring(tab)
  expect persimmons(tab) == "12 persimmons"
  expect tab.texts(css(".caption")) == [
    "The village saw 47 thrushes through to spring, and 3 had to leave hungry. Of those, 1 was back by spring.",
  ]

  ending = tab.screen()
  tap_tick(tab, 0)
  expect tick_of(tab) == 0 and census(tab) == "417 persimmons, 7 owners, 41 wanderers"
  set_speed(tab, 4)
  play_to(tab, 28_790)
  into_spring(tab)
  expect tab.screen() == ending
}

test "spring turns the fields green and counts the birds, and then another winter begins" {
  set_time_limit(15m)
  tab = open_village(is_drawn: true)
  tab.click("Speed 1×")
  tab.click("Speed 2×")
  skip(tab, 124s)

  var world = World(1)
  _ = run_for(edit world, 481)
  expect tab.texts(css(".caption")) == [words.farewell_of(world)]
  field = color_at(tab, vec2(90, 104))
  expect Int(field.g) > Int(field.b) + 40

  // The top of this tree stands against the blue hills, so only leaves can make it green.
  treetop = List.filled_by(6, k => color_at(tab, vec2(96 + F32(k) * 1.5, 44)))
  expect treetop.any(color => Int(color.g) > Int(color.b) + 50)

  // The next winter fades in from white, which at first hides even the trunks.
  trunk = village.plots[old_tree].foot - vec2(0, 1.5)
  skip(tab, 2550ms)
  expect tab.texts(css(".season")) == ["10 days to spring"] and is_snow(color_at(tab, trunk))
  skip(tab, 1s)
  expect is_snow(color_at(tab, vec2(90, 104))) and is_dark(color_at(tab, trunk))
}

// ## A new winter

test "the help starts a new winter, which closes the card and plays at the same speed" {
  set_time_limit(15m)
  tab = open_village(speed: 4)
  play_to(tab, 1200)
  tab.press("o")
  tab.click("How it works")
  wait(1s)
  expect tab.count(css("dialog, .card-of-bird")) == 2
  tab.click("Start a new winter")
  expect tab.count(css("dialog, .card-of-bird")) == 0
  expect tick_of(tab) == 0 and tab.is_visible("Pause") and speed_of(tab) == 4
  expect census(tab) == "417 persimmons, 7 owners, 41 wanderers"

  play_to(tab, 3600)
  expect persimmons(tab) == "392 persimmons" and news(tab)[0] == "Yubo claims the stream tree."
}

// Lets the first winter run for 45 seconds, and then for 15 more in a cold snap. Returns the same
// World as the page has by then, and its specks.
fn make_a_mess(tab: BrowserTab) -> (World, List<Speck>) {
  skip(tab, 44967ms)
  tab.click("Cold snap")
  skip(tab, 15s)
  var world = World(1), litter = Specks()
  for tick in 0..=60 * 60 {
    if tick == 45 * 60 + 1 { world.calendar.bring_cold_snap() }
    world.step()
    litter.follow(world)
  }

  (world, litter.specks)
}

// Starts a new winter, and pauses it so that it's drawn before its first tick.
fn draw_new_winter(tab: BrowserTab) {
  tab.set_gpu_drawing(false)
  tab.press("shift+n")
  tab.press("p")
  tab.set_gpu_drawing(true)
  wait(20ms)
}

// How many of the first twenty crumbs that have lately fallen are in the picture.
fn crumbs_seen(tab: BrowserTab, specks: [Speck]) -> Int {
  fallen = specks.filter(speck => speck.age < 6 and speck.at.y >= speck.ground)
  fallen[..20].map(speck => color_at(tab, speck.at)).count(color => color.r > color.b + 40)
}

test "a new winter has none of the last one's frost, crumbs or rings" {
  set_time_limit(15m)
  tab = open_village(is_drawn: true)
  (world, specks) = make_a_mess(tab)
  (corner, east_tree) = (vec2(1, 1), 5)
  reach = world.claims.held[east_tree].circle.reach
  expect color_at(tab, corner).r > 170 and crumbs_seen(tab, specks) >= 15
  expect has_ring(tab, world, east_tree, reach)

  // The new owners' rings are yet to be brushed in.
  draw_new_winter(tab)
  expect color_at(tab, corner).r < 150
  expect crumbs_seen(tab, specks) == 0
  expect not has_ring(tab, world, east_tree, reach)
}

test "whatever the last winter held, a new one looks the same, at the viewer's zoom and speed" {
  // This takes about four minutes, since it draws in two tabs and compares them pixel by pixel.
  set_time_limit(30m)
  used = open_village(is_drawn: true)
  (_, specks) = make_a_mess(used)
  used.set_gpu_drawing(false)
  for key in ["h", "h", "h", "h", "h", "h", "h", "h", "h", "o", "+", "f"] { used.press(key) }
  expect used.is_visible(ninth_string_notice)
  draw_new_winter(used)

  fresh = open_village(is_drawn: true)
  draw_new_winter(fresh)
  for key in ["o", "escape", "+", "f"] { fresh.press(key) }
  wait(20ms)
  grid = List.filled_by(150, k => vec2(1 + F32(k % 15) * 14, 1 + F32(k / 15) * 13.5))
  expect grid.count(at => color_at(used, at) != color_at(fresh, at)) == 0
  expect used.screen() == fresh.screen()

  // Specks are too small for a grid to find, so this zooms out and looks where the newest were.
  for tab in [used, fresh] { tab.press("0") }
  wait(20ms)
  places = specks.map(speck => speck.at).filter(at => 0 < at.x < 200 and 0 < at.y < 125).reversed()
  expect places[..100].count(at => color_at(used, at) != color_at(fresh, at)) == 0
}
