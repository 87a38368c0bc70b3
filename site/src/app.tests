import shading { Vec2, vec2 }
import test_tabs { BrowserTab, TestColor, css, open_blank_tab, open_tab, role, wait }
import ./page/words
import ./scene/territories
import ./scene/thrushes
import ./world/helpers { old_tree, run_for }
import ./world/orchard
import ./world/village
import ./world/world { World }

with test_tabs

// In a window of this size, each of the village's units is four pixels.
const pixels_per_unit = 4.0

fn open_village() -> BrowserTab {
  tab = open_blank_tab()
  tab.add_gpu()
  tab.resize(800, 500)
  tab.visit("/")
  wait(50ms)
  tab
}

fn color_at(tab: BrowserTab, at: Vec2) -> TestColor {
  tab.color_at(css("canvas"), F64(at.x) * pixels_per_unit, F64(at.y) * pixels_per_unit)
}

fn tap(tab: BrowserTab, at: Vec2) {
  tab.point_at(css("canvas"), F64(at.x) * pixels_per_unit, F64(at.y) * pixels_per_unit)
  tab.pointer_down()
  tab.pointer_up()
}

// Lets time pass without drawing any but its last frame, since the tests' GPU is slow.
fn skip(tab: BrowserTab, time: Duration) {
  tab.set_gpu_drawing(false)
  tab.set_frame_rate(5)
  wait(time - 500ms)
  tab.set_frame_rate(60)
  wait(480ms)
  tab.set_gpu_drawing(true)
  wait(20ms)
}

// The middle of the folded wing of a bird whose feet are here.
fn wing_of(feet: Vec2) -> Vec2 {
  feet - vec2(0, (thrushes.leg_height + 0.1) * village.nearness(feet.y))
}

fn is_dyed(color: TestColor, site: Size) -> Bool {
  dye = Int(territories.dye_of(site))
  [(color.r, dye >> 16), (color.g, (dye >> 8) & 255), (color.b, dye & 255)].all(
    ((seen, wanted)) => (Int(seen) - wanted).abs() < 60
  )
}

// Whether the picture has a ring of this site's color at this distance from its center.
fn has_ring(tab: BrowserTab, world: World, site: Size, reach: Int) -> Bool {
  center = orchard.place_of(world.orchard.sites[site].center)
  [F32(0), -0.3, 0.3].any(slack => {
    is_dyed(color_at(tab, center + vec2(0.6, -0.8) * (F32(reach) + slack)), site)
  })
}

fn is_snow(color: TestColor) -> Bool { color.r > 190 and color.g > 190 and color.b > 190 }
fn is_orange(color: TestColor) -> Bool { color.r > 190 and color.g < 190 and color.b < 110 }
fn is_dark(color: TestColor) -> Bool { color.r < 110 and color.g < 110 and color.b < 110 }

fn is_chestnut(color: TestColor) -> Bool {
  100 < color.r < 175 and Int(color.r) > Int(color.g) + 35 and color.b < 90
}

fn is_brown(color: TestColor) -> Bool { is_chestnut(color) or is_dark(color) }
fn is_blue(color: TestColor) -> Bool { Int(color.b) > Int(color.r) + 30 }

test "a browser with no GPU is told so" {
  tab = open_tab("/")
  expect tab.texts(role(:alert)) == ["This page needs WebGPU, which this browser doesn't offer."]
}

test "a stream runs through the snow under a blue sky, which darkens at night" {
  set_time_limit(480s)
  tab = open_village()
  expect is_blue(color_at(tab, vec2(70, 6))) and color_at(tab, vec2(70, 6)).b > 150
  expect is_snow(color_at(tab, vec2(90, 104)))
  expect is_blue(color_at(tab, vec2(village.stream_x(108), 108)))

  skip(tab, 40s)
  expect color_at(tab, vec2(70, 6)).b < 130
}

test "each tree stands on a dark trunk, and its fruit hangs where the world has it" {
  set_time_limit(480s)
  tab = open_village()
  for site, tree in World(1).orchard.trees {
    expect is_dark(color_at(tab, tree.joints[1].at))
    expect tree.tips[..5].count(tip => is_orange(color_at(tab, tip + vec2(0, 1)))) >= 4
    expect not is_orange(color_at(tab, village.plots[site].crown - vec2(0, 20)))
  }
}

test "the houses have snowy roofs, and windows that glow at night" {
  set_time_limit(480s)
  tab = open_village()
  house = village.houses[6]
  expect is_snow(color_at(tab, house.foot - vec2(0.2, 1.1) * house.size))
  expect is_dark(color_at(tab, house.foot - vec2(0.7, 0.15) * house.size))

  skip(tab, 40s)
  window = color_at(tab, house.foot + vec2(0.32, -0.32) * house.size)
  expect window.r > 190 and window.b < 130
}

test "resting thrushes are drawn where the world has them" {
  set_time_limit(480s)
  tab = open_village()
  world = World(1)
  for id in 10..14 {
    expect is_chestnut(color_at(tab, wing_of(world.birds[id].body.at)))
  }
}

test "a claim is ringed in its color, and its owner wears a scarf to match" {
  set_time_limit(480s)
  tab = open_village()
  var world = World(1)
  _ = run_for(edit world, 2)
  skip(tab, 2s)

  reach = world.claims.held[old_tree].circle.reach
  expect has_ring(tab, world, old_tree, reach) and not has_ring(tab, world, old_tree, reach + 3)

  id = world.birds.find_where(bird => bird.doing is :watching(_) and bird.body.perched_ticks > 60)
    else panic("no owner has kept still")
  body = world.birds[id].body
  neck = body.at + vec2(body.facing * 0.75, -2.3) * village.nearness(body.at.y)
  expect is_dyed(color_at(tab, neck), id)
}

test "a cold snap frosts the corners of the picture, until it has blown over" {
  set_time_limit(480s)
  tab = open_village()
  corner = vec2(1, 1)
  expect color_at(tab, corner).r < 150

  tab.click("Cold snap")
  skip(tab, 5s)
  expect color_at(tab, corner).r > 170

  skip(tab, 26s)
  expect color_at(tab, corner).r < 150
}

test "a tap hangs a string there, and a ninth is refused" {
  set_time_limit(480s)
  tab = open_village()
  (spot, fruit) = (vec2(120, 42), vec2(116.7, 43.3))
  expect not is_orange(color_at(tab, fruit))
  tap(tab, spot)
  wait(20ms)
  expect is_orange(color_at(tab, fruit))

  tab.set_gpu_drawing(false)
  refusal = "All 8 strings are up. Wait for one to be eaten."
  for _ in 0..7 { tab.click("Hang a string") }
  expect not tab.is_visible(refusal)
  tab.click("Hang a string")
  expect tab.is_visible(refusal)
}

test "the panels count the fruit and the birds, and tell the news" {
  set_time_limit(480s)
  tab = open_village()
  expect tab.texts(css(".season")) == ["10 days to spring"]
  expect tab.texts(css(".census li")) == ["417 persimmons", "7 owners", "41 wanderers"]
  expect tab.texts(css(".news li")) == []

  var world = World(1)
  stories = run_for(edit world, 32).filter_map(event => words.story_of(event, world))
  skip(tab, 32s)
  expect tab.texts(css(".news li")) == stories.reversed()[..3].map(story => story.text)
  expect tab.texts(css(".census li"))[1] == "{world.claims.held.size} owners"
}

test "a tap on a claim shows its owner's sums, and marks the owner in the picture" {
  set_time_limit(480s)
  tab = open_village()
  world = World(1)
  tap(tab, village.plots[old_tree].crown)
  wait(20ms)
  expect tab.texts(css("h2")) == ["Nona"]
  expect tab.texts(css(".standing")) == ["owner of the old tree"]

  // The tree has 720 bites, of which the owner counts on one in 24, and a meal of three besides.
  expect tab.texts(css(".amount"))[1..] == ["0.0 bites", "33.0 bites"]
  marker = world.birds[old_tree].body.at - vec2(0, 5.6)
  expect is_dark(color_at(tab, marker))

  tab.click("Stop watching")
  wait(20ms)
  expect tab.count(css("h2")) == 0 and not is_dark(color_at(tab, marker))
}

test "the page pauses, and goes on from where it was if the GPU is lost" {
  set_time_limit(480s)
  tab = open_village()
  tab.click("Pause")
  skip(tab, 50s)
  expect tab.texts(css(".season")) == ["10 days to spring"]

  tab.click("Play")
  tab.press("f")
  skip(tab, 25s)
  expect tab.texts(css(".season")) == ["9 days to spring"]

  tab.lose_gpu(missing_for: 1s)
  skip(tab, 3s)
  expect tab.texts(css(".season")) == ["9 days to spring"]
  expect is_dark(color_at(tab, village.plots[old_tree].foot - vec2(0, 1.5)))
}

test "the keys go from owner to owner, and open the help" {
  set_time_limit(480s)
  tab = open_village()
  tab.set_gpu_drawing(false)
  tab.press("o")
  tab.press("o")
  expect tab.texts(css(".standing")) == ["owner of the lane tree"]

  tab.press("escape")
  tab.press("?")
  expect tab.texts(css("h2")) == ["How it works"]
  tab.click("Back to the village")
  expect tab.count(css("h2")) == 0
}

test "spring turns the fields green and counts the birds, and then another winter begins" {
  set_time_limit(900s)
  tab = open_village()
  tab.click("Speed 1×")
  tab.click("Speed 2×")
  skip(tab, 124s)

  var world = World(1)
  _ = run_for(edit world, 481)
  expect tab.texts(css(".caption")) == [
    "The village saw {world.saw_spring} thrushes through to spring, and {world.left_hungry} had to leave hungry.",
  ]
  field = color_at(tab, vec2(90, 104))
  expect Int(field.g) > Int(field.b) + 40

  skip(tab, 3s)
  expect tab.texts(css(".season")) == ["10 days to spring"]
  expect is_snow(color_at(tab, vec2(90, 104)))
}

test "a flock is drawn on the wing, and the ring that it breaks is gone" {
  set_time_limit(480s)
  tab = open_village()
  var world = World(1)
  _ = run_for(edit world, 15)
  skip(tab, 14967ms)
  flock = world.flocks.first_where(flock => flock.plan == :advancing) else panic("there's no raid")
  flying = flock.members[..4].map(id => wing_of(world.birds[id].body.at))
  expect flying.count(at => is_brown(color_at(tab, at))) >= 3

  reach = world.claims.held[old_tree].circle.reach
  _ = run_for(edit world, 9)
  skip(tab, 9s)
  expect world.owner_at(old_tree) is none and not has_ring(tab, world, old_tree, reach)
}

test "a fruit that's been eaten is no longer drawn" {
  set_time_limit(480s)
  tab = open_village()
  var world = World(1)
  _ = run_for(edit world, 76)
  eaten = world.ledger.fruit.find(0) else panic("no fruit is finished")
  middle = world.orchard.fruit[eaten].stalk + vec2(0, 0.9)
  expect is_orange(color_at(tab, middle))
  skip(tab, 76s)
  expect not is_orange(color_at(tab, middle))
}

test "the wheel zooms in, up to four times" {
  set_time_limit(480s)
  tab = open_village()
  (middle, trunk) = (vec2(100, 62.5), vec2(97.7, 70))
  magnified = middle + (trunk - middle) * 4
  expect is_dark(color_at(tab, trunk)) and not is_dark(color_at(tab, magnified))
  for _ in 0..9 { tab.scroll_by(css("canvas"), 0.0, -400.0) }
  wait(20ms)
  expect is_dark(color_at(tab, magnified))
}
