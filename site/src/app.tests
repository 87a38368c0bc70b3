// The first winter is always the same, so a test can run its own World beside the page's, and look
// in the picture for what that says should be there.
import shading { Vec2, vec2 }
import test_tabs { BrowserTab, css, open_tab, role, wait }
import ./helpers/driving { open_village, skip, tap, tap_by_keys }
import ./helpers/looking {
  color_at, gaps_in_ring, has_ring, is_blue, is_brown, is_chestnut, is_dark, is_dyed, is_orange,
  is_snow, is_tawny, wing_of,
}
import ./helpers/reading { behind, news, ninth_string_notice }
import ./page/words
import ./scene/cedars
import ./scene/specks { Speck, Specks }
import ./world/helpers { old_tree, run_for }
import ./world/owners
import ./world/village
import ./world/world { World }

with test_tabs

// A flock falls on this tree on the second day, 69 seconds into the first winter.
const crooked_tree = 4

// This one's owner is worn down slowly enough for its ring to fray, and gives up at 211.7 seconds.
const lane_tree = 1

test "a browser with no GPU is told so" {
  tab = open_tab("/")
  expect tab.texts(role(:alert)) == ["This page needs WebGPU, which this browser doesn't offer."]
}

test "a stream runs through the snow under a blue sky, which darkens at night" {
  set_time_limit(480s)
  tab = open_village(is_drawn: true)
  expect is_blue(color_at(tab, vec2(70, 6))) and color_at(tab, vec2(70, 6)).b > 150
  expect is_snow(color_at(tab, vec2(90, 104)))
  expect is_blue(color_at(tab, vec2(village.stream_x(108), 108)))

  skip(tab, 40s)
  expect color_at(tab, vec2(70, 6)).b < 130
}

test "each tree stands on a dark trunk, and its fruit hangs where the world has it" {
  set_time_limit(480s)
  tab = open_village(is_drawn: true)
  for site, tree in World(1).orchard.trees {
    expect is_dark(color_at(tab, tree.joints[1].at))
    expect tree.tips[..5].count(tip => is_orange(color_at(tab, tip + vec2(0, 1)))) >= 4
    expect not is_orange(color_at(tab, village.plots[site].crown - vec2(0, 20)))
  }
}

test "the village has a telegraph line, snowy roofs, and windows that glow at night" {
  set_time_limit(480s)
  tab = open_village(is_drawn: true)
  expect is_dark(color_at(tab, village.poles[3] + vec2(0, 6)))
  house = village.houses[6]
  expect is_snow(color_at(tab, house.foot - vec2(0.2, 1.1) * house.size))
  expect is_dark(color_at(tab, house.foot - vec2(0.7, 0.15) * house.size))

  skip(tab, 40s)
  window = color_at(tab, house.foot + vec2(0.32, -0.32) * house.size)
  expect window.r > 190 and window.b < 130
}

test "cedars stand beside the houses, and smoke rises from the roofs" {
  set_time_limit(480s)
  tab = open_village(is_drawn: true)

  // These two stand clear of the walls, with their lower boughs against the snow.
  clear = cedars.plant().filter(cedar => 30 < cedar.foot.x < 70)
  expect clear.size == 2
  for cedar in clear {
    expect is_dark(color_at(tab, cedar.foot - vec2(0, 0.255 * cedar.height)))
  }

  for house in village.houses[3..5] {
    plume = house.foot - vec2(0.22, village.ridge_height + 0.3) * house.size
    expect color_at(tab, plume).r > color_at(tab, plume - vec2(0.4 * house.size, 0)).r + 50
  }
}

test "resting thrushes are drawn where the world has them, and facing the right way" {
  set_time_limit(480s)
  tab = open_village(is_drawn: true)
  world = World(1)
  for id in 10..14 {
    body = world.birds[id].body
    expect is_chestnut(color_at(tab, wing_of(body.at)))

    // A tail is only about two pixels thick, so this looks at a short column of them.
    tail = wing_of(body.at) + vec2(body.facing * -1.6, 0.7) * village.nearness(body.at.y)
    expect [F32(0), -0.25, 0.25].any(down => is_brown(color_at(tab, tail + vec2(0, down))))
  }
}

test "a claim is ringed in its color, and its owner wears a scarf to match" {
  set_time_limit(480s)
  tab = open_village(is_drawn: true)
  var world = World(1)
  _ = run_for(edit world, 2)
  skip(tab, 2s)

  reach = world.claims.held[old_tree].circle.reach
  expect has_ring(tab, world, old_tree, reach) and not has_ring(tab, world, old_tree, reach + 3)

  id = world.birds.find_where(
    bird => bird.doing is :watching(_, _) and bird.body.perched_ticks > 60
  ) else panic("no owner has kept still")
  body = world.birds[id].body
  neck = body.at + vec2(body.facing * 0.75, -2.3) * village.nearness(body.at.y)
  expect is_dyed(color_at(tab, neck), id)
}

test "a cold snap frosts the corners of the picture, until it has blown over" {
  set_time_limit(480s)
  tab = open_village(is_drawn: true)
  corner = vec2(1, 1)
  expect color_at(tab, corner).r < 150

  tab.click("Cold snap")
  skip(tab, 5s)
  expect color_at(tab, corner).r > 170

  skip(tab, 26s)
  expect color_at(tab, corner).r < 150
}

test "a cold snap fills the sky with snowflakes" {
  set_time_limit(480s)
  tab = open_village(is_drawn: true)
  patch = List.filled_by(300, k => vec2(125 + F32(k % 30), 8 + F32(k / 30)))
  calm = patch.count(at => color_at(tab, at).r > 180)
  tab.click("Cold snap")
  skip(tab, 5s)
  blown = patch.count(at => color_at(tab, at).r > 180)
  expect calm + 3 <= blown < 60
}

test "in a wide window, snow falls at each edge about as thickly as in the middle" {
  set_time_limit(900s)
  tab = open_village(1280, 360, is_drawn: true)
  tab.click("Cold snap")
  skip(tab, 6s)

  // These patches of sky are in the first, middle and last tenths, and clear of the frost.
  [left, middle, right] = [52, 604, 1156].map(x => {
    List
      .filled_by(1200, k => (x + k % 25 * 3, 50 + k / 25))
      .count(((across, down)) => tab.color_at(css("canvas"), F64(across), F64(down)).r > 200)
  })[..] else panic("there are three")

  expect 10 <= middle < 120
  for edge in [left, right] { expect middle <= edge * 2 and edge <= middle * 2 }
}

test "a tap hangs a string there, and a ninth is refused" {
  set_time_limit(480s)
  tab = open_village(is_drawn: true)
  (spot, fruit) = (vec2(120, 42), vec2(116.7, 43.3))
  expect not is_orange(color_at(tab, fruit))
  tap(tab, spot)
  wait(20ms)
  expect is_orange(color_at(tab, fruit))
  bamboo = color_at(tab, spot - vec2(1.6, 5))
  expect Int(bamboo.g) > Int(bamboo.b) + 30

  tab.set_gpu_drawing(false)
  for _ in 0..7 { tab.click("Hang a string") }
  expect not tab.is_visible(ninth_string_notice)
  tab.click("Hang a string")
  expect tab.is_visible(ninth_string_notice)
}

test "the panels count the fruit and the birds, and tell the news" {
  set_time_limit(480s)
  tab = open_village(is_drawn: true)
  expect tab.texts(css(".season")) == ["10 days to spring"]
  expect tab.texts(css(".census li")) == ["417 persimmons", "7 owners", "41 wanderers"]
  expect news(tab) == []

  var world = World(1)
  stories = run_for(edit world, 32).filter_map(event => words.story_of(event, world))
  skip(tab, 32s)
  expect news(tab) == stories.reversed()[..3].map(story => story.text)
  expect tab.texts(css(".census li"))[1] == "{world.claims.held.size} owners"
}

test "a tap on a claim shows its owner's sums, and marks the owner in the picture" {
  set_time_limit(480s)
  tab = open_village(is_drawn: true)
  world = World(1)
  tap(tab, village.plots[old_tree].crown)
  wait(20ms)
  expect tab.texts(css("h2")) == ["Nona"]
  expect tab.texts(css(".standing")) == ["owner of the old tree"]

  // The tree has 720 bites, of which the owner counts on one in 24, and a meal of three besides.
  expect tab.texts(css(".amount"))[1..] == ["0.0 bites", "33.0 bites"]
  marker = world.birds[old_tree].body.at - vec2(0, 5.6)
  expect is_dark(color_at(tab, marker))

  tab.click("Stop watching")
  wait(20ms)
  expect tab.count(css("h2")) == 0 and not is_dark(color_at(tab, marker))
}

test "the page pauses, and goes on from where it was if the GPU is lost" {
  set_time_limit(480s)
  tab = open_village(is_drawn: true)
  tab.click("Pause")
  skip(tab, 50s)
  expect tab.texts(css(".season")) == ["10 days to spring"]

  tab.click("Play")
  tab.press("f")
  skip(tab, 25s)
  expect tab.texts(css(".season")) == ["9 days to spring"]

  tab.lose_gpu(missing_for: 1s)
  skip(tab, 3s)
  expect tab.texts(css(".season")) == ["9 days to spring"]
  expect is_dark(color_at(tab, village.plots[old_tree].foot - vec2(0, 1.5)))
}

test "a paused village still has its rings after the GPU is lost" {
  set_time_limit(480s)
  tab = open_village(is_drawn: true)
  var world = World(1)
  _ = run_for(edit world, 2)
  skip(tab, 2s)
  tab.click("Pause")
  tab.lose_gpu(missing_for: 1s)
  skip(tab, 3s)
  expect has_ring(tab, world, old_tree, world.claims.held[old_tree].circle.reach)
}

test "losing the GPU changes nothing in the picture, whatever is going on" {
  set_time_limit(480s)
  tab = open_village(is_drawn: true)
  tap(tab, vec2(120, 42))
  if each(false, true) { tab.click("Cold snap") }
  skip(tab, 16s)
  tab.click("Pause")
  wait(20ms)
  grid = List.filled_by(300, k => vec2(1 + F32(k % 20) * 10.3, 1 + F32(k / 20) * 8.7))
  before = grid.map(at => color_at(tab, at))
  tab.lose_gpu(missing_for: 1s)
  skip(tab, 3s)
  expect grid.map(at => color_at(tab, at)) == before
}

test "the keys go from owner to owner, and open the help" {
  set_time_limit(480s)
  tab = open_village(is_drawn: true)
  tab.set_gpu_drawing(false)
  tab.press("o")
  tab.press("o")
  expect tab.texts(css(".standing")) == ["owner of the lane tree"]

  tab.press("escape")
  tab.press("?")
  expect tab.texts(css("h2")) == ["How it works"]
  expect tab.texts(css("dialog strong"))[3..]
    == ["Take a string down", "Go back", "Try another way"]
  tab.click("Back to the village")
  expect tab.count(css("h2")) == 0
}

test "the help opens at its beginning, however short the window is" {
  tab = open_tab("/")
  (width, height) = each((740, 360), (360, 400), (1280, 560))
  tab.resize(width, height)
  tab.press("?")
  wait(1s)
  expect tab.bounding_box(css("dialog h2")).y > tab.bounding_box(css("dialog")).y
}

test "the keys alone can hang a string at a chosen place, and watch a wanderer" {
  set_time_limit(480s)
  tab = open_village(is_drawn: true)
  tab.press("p")
  tab.set_gpu_drawing(false)
  tap_by_keys(tab, vec2(120, 42))
  skip(tab, 1s)
  expect is_orange(color_at(tab, vec2(116.7, 43.3)))
  expect tab.count(css(".crosshair")) == 1
  tab.press("escape")
  expect tab.count(css(".crosshair")) == 0

  tab.set_gpu_drawing(false)
  tap_by_keys(tab, wing_of(World(1).birds[10].body.at))
  expect tab.texts(css("h2")) == [words.name_of(10)]
}

test "wherever it is, a tap by the keys does what one by the mouse does" {
  set_time_limit(480s)
  places = [vec2(4, 50), vec2(196, 75), vec2(100, 5), vec2(28, 95), vec2(152, 55), vec2(96, 100)]
  [by_mouse, by_keys] = [false, true].map(uses_keys => {
    tab = open_village(is_drawn: true)
    tab.press("p")
    tab.set_gpu_drawing(false)
    places.map(at => {
      if uses_keys { tap_by_keys(tab, at) } else { tap(tab, at) }
      seen = tab.texts(css(".census li, .card-of-bird h2"))
      tab.press("escape")
      seen
    })
  })[..] else panic("there are two")

  expect by_keys == by_mouse
}

test "everything that has a tip can take the focus" {
  set_time_limit(480s)
  tab = open_village(is_drawn: true)
  expect tab.count(css("[data-tip]"))
    == tab.count(css(`button[data-tip], [data-tip][tabindex="0"]`))
}

test "spring turns the fields green and counts the birds, and then another winter begins" {
  set_time_limit(900s)
  tab = open_village(is_drawn: true)
  tab.click("Speed 1×")
  tab.click("Speed 2×")
  skip(tab, 124s)

  var world = World(1)
  _ = run_for(edit world, 481)
  expect tab.texts(css(".caption")) == [words.farewell_of(world)]
  field = color_at(tab, vec2(90, 104))
  expect Int(field.g) > Int(field.b) + 40

  // The top of this tree stands against the blue hills, so only leaves can make it green.
  treetop = List.filled_by(6, k => color_at(tab, vec2(96 + F32(k) * 1.5, 44)))
  expect treetop.any(color => Int(color.g) > Int(color.b) + 50)

  // The next winter fades in from white, which at first hides even the trunks.
  trunk = village.plots[old_tree].foot - vec2(0, 1.5)
  skip(tab, 2550ms)
  expect tab.texts(css(".season")) == ["10 days to spring"] and is_snow(color_at(tab, trunk))
  skip(tab, 1s)
  expect is_snow(color_at(tab, vec2(90, 104))) and is_dark(color_at(tab, trunk))
}

test "a flock is drawn on the wing, and the ring that it breaks is gone" {
  set_time_limit(480s)
  tab = open_village(is_drawn: true)
  var world = World(1)
  _ = run_for(edit world, 68)
  skip(tab, 67967ms)
  flock = world.flocks.first_where(flock => flock.plan == :advancing) else panic("there's no raid")
  flying = flock.members[..4].map(id => wing_of(world.birds[id].body.at))
  expect flying.count(at => is_brown(color_at(tab, at))) >= 3

  reach = world.claims.held[crooked_tree].circle.reach
  _ = run_for(edit world, 9)
  skip(tab, 9s)
  expect world.owner_at(crooked_tree) is none and not has_ring(tab, world, crooked_tree, reach)
}

test "a ring is whole while guarding pays, and frayed just before its owner gives up" {
  set_time_limit(480s)
  tab = open_village(is_drawn: true)
  var world = World(1)
  _ = run_for(edit world, 206)
  for _ in 0..40 { world.step() }
  skip(tab, 206633ms)
  (cost, saving) = owners.balance(world, lane_tree)
  expect cost * 4 < saving
  expect gaps_in_ring(tab, world.claims.held[lane_tree].circle) <= 5

  _ = run_for(edit world, 5)
  skip(tab, 5s)
  (late_cost, late_saving) = owners.balance(world, lane_tree)
  expect late_cost * 4 > late_saving * 3
  expect 10 <= gaps_in_ring(tab, world.claims.held[lane_tree].circle) <= 25
}

test "a chase leaves a streak in its owner's color, which then fades" {
  set_time_limit(480s)
  tab = open_village(is_drawn: true)
  var world = World(1), path = List<Vec2>()
  owner = 3
  for _ in 0..3 * 60 {
    world.step()
    if world.birds[owner].doing == :chasing { path.push(world.birds[owner].body.at - vec2(0, 1.5)) }
  }

  // These are far enough behind the owner to be clear of its scarf.
  behind = [10, 12, 14, 16].map(ticks => path[path.size - ticks])
  expect world.birds[owner].doing == :chasing
  expect behind.all(at => world.birds[owner].body.distance_to(at) > 4)
  skip(tab, 2967ms)
  expect behind.count(at => is_dyed(color_at(tab, at), owner)) >= 3

  skip(tab, 5s)
  expect not behind.any(at => is_dyed(color_at(tab, at), owner))
}

test "a fruit that's been eaten is no longer drawn" {
  set_time_limit(480s)
  tab = open_village(is_drawn: true)
  var world = World(1)
  _ = run_for(edit world, 76)
  eaten =
    world.ledger.fruit.first_where(fruit => fruit.bites == 0) else panic("no fruit is finished")
  middle = eaten.stalk + vec2(0, 0.9)
  expect is_orange(color_at(tab, middle))
  skip(tab, 76s)
  expect not is_orange(color_at(tab, middle))
}

test "the wheel zooms in, up to four times" {
  set_time_limit(480s)
  tab = open_village(is_drawn: true)
  (middle, trunk) = (vec2(100, 62.5), vec2(97.7, 70))
  magnified = middle + (trunk - middle) * 4
  expect is_dark(color_at(tab, trunk)) and not is_dark(color_at(tab, magnified))
  for _ in 0..9 { tab.scroll_by(css("canvas"), 0.0, -400.0) }
  wait(20ms)
  expect is_dark(color_at(tab, magnified))
}

test "the keys zoom and look around, wherever the focus is" {
  set_time_limit(480s)
  tab = open_village(is_drawn: true)
  tab.press("p")
  if each(none, some("Hang a string")) is some(button) { tab.focus(button) }
  (middle, trunk) = (vec2(100, 62.5), vec2(97.7, 70))
  magnified = middle + (trunk - middle) * 4
  tab.set_gpu_drawing(false)
  for _ in 0..9 { tab.press("+") }
  skip(tab, 1s)
  expect is_dark(color_at(tab, magnified))

  // An arrow moves the view by a tenth of the window.
  tab.press("left")
  wait(20ms)
  expect is_dark(color_at(tab, magnified + vec2(20, 0))) and not is_dark(color_at(tab, magnified))
}

test "the view and the shortcuts answer the keys at each stop of Tab" {
  set_time_limit(1920s)
  tab = open_village(is_drawn: true)
  tab.press("p")
  tab.press("o")
  trunk = village.plots[old_tree].foot - vec2(0, 1.5)
  for _ in 0..tab.count(css(`button, [tabindex="0"]`)) {
    tab.set_gpu_drawing(false)
    tab.press("tab")
    watched = tab.texts(css("h2"))
    tab.press("o")
    expect tab.texts(css("h2")) != watched

    for (key, is_in_place) in [("+", false), ("0", true)] {
      tab.set_gpu_drawing(false)
      for _ in 0..4 { tab.press(key) }
      tab.set_gpu_drawing(true)
      wait(20ms)
      expect is_dark(color_at(tab, trunk)) == is_in_place
    }
  }
}

test "a feast leaves crumbs in the snow" {
  set_time_limit(480s)
  tab = open_village(is_drawn: true)
  var world = World(1), litter = Specks()
  for _ in 0..78 * 60 {
    world.step()
    litter.follow(world, 1.0 / 60.0)
  }

  skip(tab, 78s)
  crumbs =
    litter.specks.filter(speck => speck.at.y > 113 and 55 < speck.at.x < 90 and speck.age < 6)
  colors = crumbs[..4].map(crumb => color_at(tab, crumb.at))
  expect colors.count(color => Int(color.r) > Int(color.b) + 40) >= 3
}

test "a bird that takes fright sheds feathers" {
  set_time_limit(480s)
  tab = open_village(is_drawn: true)
  var world = World(1), litter = Specks()
  for _ in 0..4 * 60 {
    world.step()
    litter.follow(world, 1.0 / 60.0)
  }

  // Nothing else is as long and thin. Those that are about a second old have left the bird behind.
  feathers =
    litter.specks.filter(speck => speck.radii.x > 3 * speck.radii.y and 0.4 < speck.age < 1.2)
  skip(tab, 3967ms)

  // Some are behind a bird, or too thin to fill a pixel.
  expect feathers.count(feather => is_tawny(color_at(tab, feather.at))) * 3 > feathers.size
}

// Lets the first winter run for 45 seconds, and then for 15 more in a cold snap. Returns the same
// World as the page has by then, and its specks.
fn make_a_mess(tab: BrowserTab) -> (World, List<Speck>) {
  skip(tab, 44967ms)
  tab.click("Cold snap")
  skip(tab, 15s)
  var world = World(1), litter = Specks()
  for tick in 0..=60 * 60 {
    if tick == 45 * 60 + 1 { world.calendar.bring_cold_snap() }
    world.step()
    litter.follow(world, 1.0 / 60.0)
  }

  (world, litter.specks)
}

// Starts a new winter, and pauses it so that it's drawn before its first tick.
fn draw_new_winter(tab: BrowserTab) {
  tab.set_gpu_drawing(false)
  tab.press("shift+n")
  tab.press("p")
  tab.set_gpu_drawing(true)
  wait(20ms)
}

// How many of the first twenty crumbs that have lately fallen are in the picture.
fn crumbs_seen(tab: BrowserTab, specks: [Speck]) -> Int {
  fallen = specks.filter(speck => speck.age < 6 and speck.at.y >= speck.ground)
  fallen[..20].map(speck => color_at(tab, speck.at)).count(color => color.r > color.b + 40)
}

test "a new winter has none of the last one's frost, crumbs or rings" {
  set_time_limit(900s)
  tab = open_village(is_drawn: true)
  (world, specks) = make_a_mess(tab)
  (corner, east_tree) = (vec2(1, 1), 5)
  reach = world.claims.held[east_tree].circle.reach
  expect color_at(tab, corner).r > 170 and crumbs_seen(tab, specks) >= 15
  expect has_ring(tab, world, east_tree, reach)

  // The new owners' rings are yet to be brushed in.
  draw_new_winter(tab)
  expect color_at(tab, corner).r < 150
  expect crumbs_seen(tab, specks) == 0
  expect not has_ring(tab, world, east_tree, reach)
}

test "whatever the last winter held, a new one looks the same, at the viewer's zoom and speed" {
  set_time_limit(900s)
  used = open_village(is_drawn: true)
  (_, specks) = make_a_mess(used)
  used.set_gpu_drawing(false)
  for key in ["h", "h", "h", "h", "h", "h", "h", "h", "h", "o", "+", "f"] { used.press(key) }
  expect used.is_visible(ninth_string_notice)
  draw_new_winter(used)

  fresh = open_village(is_drawn: true)
  draw_new_winter(fresh)
  for key in ["o", "escape", "+", "f"] { fresh.press(key) }
  wait(20ms)
  grid = List.filled_by(150, k => vec2(1 + F32(k % 15) * 14, 1 + F32(k / 15) * 13.5))
  expect grid.count(at => color_at(used, at) != color_at(fresh, at)) == 0
  expect used.screen() == fresh.screen()

  // Specks are too small for a grid to find, so this zooms out and looks where the newest were.
  for tab in [used, fresh] { tab.press("0") }
  wait(20ms)
  places = specks.map(speck => speck.at).filter(at => 0 < at.x < 200 and 0 < at.y < 125).reversed()
  expect places[..100].count(at => color_at(used, at) != color_at(fresh, at)) == 0
}
