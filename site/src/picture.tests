// What the GPU draws. The first winter is always the same, so a test can run its own World beside
// the page's, and look in the picture for what that says should be there.
import shading { Vec2, vec2 }
import test_tabs { css }
import ./helpers/driving { open_village, skip }
import ./helpers/looking {
  color_at, gaps_in_ring, has_ring, is_blue, is_brown, is_chestnut, is_dark, is_dyed, is_orange,
  is_snow, is_tawny, wing_of,
}
import ./helpers/reading { behind }
import ./scene/cedars
import ./scene/specks { Specks }
import ./world/helpers { old_tree, run_for }
import ./world/sums
import ./world/village
import ./world/world { World }

with test_tabs

// A flock falls on this tree on the second day, 69 seconds into the first winter.
const crooked_tree = 4

// This one's owner is worn down slowly enough for its ring to fray, and gives up at 211.7 seconds.
const lane_tree = 1

// ## The village

test "a stream runs through the snow under a blue sky, which darkens at night" {
  set_time_limit(15m)
  tab = open_village(is_drawn: true)
  expect is_blue(color_at(tab, vec2(70, 6))) and color_at(tab, vec2(70, 6)).b > 150
  expect is_snow(color_at(tab, vec2(90, 104)))
  expect is_blue(color_at(tab, vec2(village.stream_x(108), 108)))

  skip(tab, 40s)
  expect color_at(tab, vec2(70, 6)).b < 130
}

test "each tree stands on a dark trunk, and its fruit hangs where the world has it" {
  set_time_limit(15m)
  tab = open_village(is_drawn: true)
  for site, tree in World(1).orchard.trees {
    expect is_dark(color_at(tab, tree.joints[1].at))
    expect tree.tips[..5].count(tip => is_orange(color_at(tab, tip + vec2(0, 1)))) >= 4
    expect not is_orange(color_at(tab, village.plots[site].crown - vec2(0, 20)))
  }
}

test "the village has a telegraph line, snowy roofs, and windows that glow at night" {
  set_time_limit(15m)
  tab = open_village(is_drawn: true)
  expect is_dark(color_at(tab, village.poles[3] + vec2(0, 6)))
  house = village.houses[6]
  expect is_snow(color_at(tab, house.foot - vec2(0.2, 1.1) * house.size))
  expect is_dark(color_at(tab, house.foot - vec2(0.7, 0.15) * house.size))

  skip(tab, 40s)
  window = color_at(tab, house.foot + vec2(0.32, -0.32) * house.size)
  expect window.r > 190 and window.b < 130
}

test "cedars stand beside the houses, and smoke rises from the roofs" {
  set_time_limit(15m)
  tab = open_village(is_drawn: true)

  // These two stand clear of the walls, with their lower boughs against the snow.
  clear = cedars.plant().filter(cedar => 30 < cedar.foot.x < 70)
  expect clear.size == 2
  for cedar in clear {
    expect is_dark(color_at(tab, cedar.foot - vec2(0, 0.255 * cedar.height)))
  }

  for house in village.houses[3..5] {
    plume = house.foot - vec2(0.22, village.ridge_height + 0.3) * house.size
    expect color_at(tab, plume).r > color_at(tab, plume - vec2(0.4 * house.size, 0)).r + 50
  }
}

// ## The birds, and what they leave behind

test "resting thrushes are drawn where the world has them, and facing the right way" {
  set_time_limit(15m)
  tab = open_village(is_drawn: true)
  world = World(1)
  for id in 10..14 {
    body = world.birds[id].body
    expect is_chestnut(color_at(tab, wing_of(body.at)))

    // A tail is only about two pixels thick, so this looks at a short column of them.
    tail = wing_of(body.at) + vec2(body.facing * -1.6, 0.7) * village.nearness(body.at.y)
    expect [F32(0), -0.25, 0.25].any(down => is_brown(color_at(tab, tail + vec2(0, down))))
  }
}

test "a chase leaves a streak in its owner's color, which then fades" {
  set_time_limit(15m)
  tab = open_village(is_drawn: true)
  var world = World(1), path = List<Vec2>()
  owner = 3
  for _ in 0..3 * 60 {
    world.step()
    if world.birds[owner].doing == :chasing { path.push(world.birds[owner].body.at - vec2(0, 1.5)) }
  }

  // These are far enough behind the owner to be clear of its scarf.
  behind = [10, 12, 14, 16].map(ticks => path[path.size - ticks])
  expect world.birds[owner].doing == :chasing
  expect behind.all(at => world.birds[owner].body.distance_to(at) > 4)
  skip(tab, 2967ms)
  expect behind.count(at => is_dyed(color_at(tab, at), owner)) >= 3

  skip(tab, 5s)
  expect not behind.any(at => is_dyed(color_at(tab, at), owner))
}

test "a bird that takes fright sheds feathers" {
  set_time_limit(15m)
  tab = open_village(is_drawn: true)
  var world = World(1), litter = Specks()
  for _ in 0..4 * 60 {
    world.step()
    litter.follow(world)
  }

  // Nothing else is as long and thin. Those that are about a second old have left the bird behind.
  feathers =
    litter.specks.filter(speck => speck.radii.x > 3 * speck.radii.y and 0.4 < speck.age < 1.2)
  skip(tab, 3967ms)

  // Some are behind a bird, or too thin to fill a pixel.
  expect feathers.count(feather => is_tawny(color_at(tab, feather.at))) * 3 > feathers.size
}

test "a fruit that's been eaten is no longer drawn" {
  set_time_limit(15m)
  tab = open_village(is_drawn: true)
  var world = World(1)
  _ = run_for(edit world, 76)
  eaten =
    world.ledger.fruit.first_where(fruit => fruit.bites == 0) else panic("no fruit is finished")
  middle = eaten.stalk + vec2(0, 0.9)
  expect is_orange(color_at(tab, middle))
  skip(tab, 76s)
  expect not is_orange(color_at(tab, middle))
}

test "a feast leaves crumbs in the snow" {
  set_time_limit(15m)
  tab = open_village(is_drawn: true)
  var world = World(1), litter = Specks()
  for _ in 0..78 * 60 {
    world.step()
    litter.follow(world)
  }

  skip(tab, 78s)
  crumbs =
    litter.specks.filter(speck => speck.at.y > 113 and 55 < speck.at.x < 90 and speck.age < 6)
  colors = crumbs[..4].map(crumb => color_at(tab, crumb.at))
  expect colors.count(color => Int(color.r) > Int(color.b) + 40) >= 3
}

// ## Rings

test "a claim is ringed in its color, and its owner wears a scarf to match" {
  set_time_limit(15m)
  tab = open_village(is_drawn: true)
  var world = World(1)
  _ = run_for(edit world, 2)
  skip(tab, 2s)

  reach = world.claims.held[old_tree].circle.reach
  expect has_ring(tab, world, old_tree, reach) and not has_ring(tab, world, old_tree, reach + 3)

  id = world.birds.find_where(
    bird => bird.doing is :watching(_, _) and bird.body.perched_ticks > 60
  ) else panic("no owner has kept still")
  body = world.birds[id].body
  neck = body.at + vec2(body.facing * 0.75, -2.3) * village.nearness(body.at.y)
  expect is_dyed(color_at(tab, neck), id)
}

test "a ring is whole while guarding pays, and frayed just before its owner gives up" {
  set_time_limit(15m)
  tab = open_village(is_drawn: true)
  var world = World(1)
  _ = run_for(edit world, 206)
  for _ in 0..40 { world.step() }
  skip(tab, 206633ms)
  (cost, saving) = sums.balance(world, lane_tree)
  expect cost * 4 < saving
  expect gaps_in_ring(tab, world.claims.held[lane_tree].circle) <= 5

  _ = run_for(edit world, 5)
  skip(tab, 5s)
  (late_cost, late_saving) = sums.balance(world, lane_tree)
  expect late_cost * 4 > late_saving * 3
  expect 10 <= gaps_in_ring(tab, world.claims.held[lane_tree].circle) <= 25
}

test "a flock is drawn on the wing, and the ring that it breaks is gone" {
  set_time_limit(15m)
  tab = open_village(is_drawn: true)
  var world = World(1)
  _ = run_for(edit world, 68)
  skip(tab, 67967ms)
  flock = world.flocks.first_where(flock => flock.plan == :advancing) else panic("there's no raid")
  flying = flock.members[..4].map(id => wing_of(world.birds[id].body.at))
  expect flying.count(at => is_brown(color_at(tab, at))) >= 3

  reach = world.claims.held[crooked_tree].circle.reach
  _ = run_for(edit world, 9)
  skip(tab, 9s)
  expect world.owner_at(crooked_tree) is none and not has_ring(tab, world, crooked_tree, reach)
}

// ## Cold snaps

test "a cold snap frosts the corners of the picture, until it has blown over" {
  set_time_limit(15m)
  tab = open_village(is_drawn: true)
  corner = vec2(1, 1)
  expect color_at(tab, corner).r < 150

  tab.click("Cold snap")
  skip(tab, 5s)
  expect color_at(tab, corner).r > 170

  skip(tab, 26s)
  expect color_at(tab, corner).r < 150
}

test "a cold snap fills the sky with snowflakes" {
  set_time_limit(15m)
  tab = open_village(is_drawn: true)
  patch = List.filled_by(300, k => vec2(125 + F32(k % 30), 8 + F32(k / 30)))
  calm = patch.count(at => color_at(tab, at).r > 180)
  tab.click("Cold snap")
  skip(tab, 5s)
  blown = patch.count(at => color_at(tab, at).r > 180)
  expect calm + 3 <= blown < 60
}

test "in a wide window, snow falls at each edge about as thickly as in the middle" {
  set_time_limit(15m)
  tab = open_village(1280, 360, is_drawn: true)
  tab.click("Cold snap")
  skip(tab, 6s)

  // These patches of sky are in the first, middle and last tenths, and clear of the frost.
  [left, middle, right] = [52, 604, 1156].map(x => {
    List
      .filled_by(1200, k => (x + k % 25 * 3, 50 + k / 25))
      .count(((across, down)) => tab.color_at(css("canvas"), F64(across), F64(down)).r > 200)
  })[..] else panic("there are three")

  expect 10 <= middle < 120
  for edge in [left, right] { expect middle <= edge * 2 and edge <= middle * 2 }
}
