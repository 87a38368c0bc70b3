import ./fields
import ./sky
import ../rules/guarding { Survey, Tally }
import ../world/calendar { Calendar }
import ../world/helpers { old_tree }
import ../world/strings

// Gives the rings time to catch up with a world that stands still.
fn settle(edit rings: Territories, world: World, seconds: Int = 3) {
  for _ in 0..seconds * 60 { rings.follow(world) }
}

// Of 100 places around this owner's border, how many have been inked.
fn inked(rings: Territories, world: World, owner: BirdId) -> Int {
  ring = rings.rings.first_where(ring => ring.owner == owner) else panic("it has no ring")
  (light, reach) = (Light.new(world.calendar, 0, 0.25), F32(world.claims.held[owner].circle.reach))
  List.filled_by(100, step => direction(F32(step) * tau / 100)).count(heading => {
    List
      .filled_by(13, k => reach + F32(k - 6) * 0.1)
      .any(radius => ring.color_at(heading * radius, light).a > 0.6)
  })
}

// The old tree's owner expects to save 33 bites.
fn inked_after_spending(cost: Size) -> Int {
  var world = World(1), rings = Territories()
  world.claims.note(old_tree, Tally { cost })
  settle(edit rings, world)
  inked(rings, world, old_tree)
}

test "a ring frays further as its owner's cost nears its saving, but is still there to see" {
  [calm, pressed, at_limit] =
    [0, 16_500, 33_000].map(cost => inked_after_spending(cost))[..] else panic("there are three")
  expect calm >= 90 and pressed <= calm - 10 and 25 <= at_limit <= pressed - 10
}

test "theft frays a ring too, its neighbors stay whole, and it mends once that's forgotten" {
  var world = World(1), rings = Territories()
  world.claims.note(old_tree, Tally { cost: 3000 })
  settle(edit rings, world)
  expect inked(rings, world, old_tree) >= 85

  var robbed = copy world
  robbed.claims.note(old_tree, Tally { stolen: 30 })
  settle(edit rings, robbed)
  expect inked(rings, robbed, old_tree) < 60
  expect every owner in 0..old_tree { inked(rings, robbed, owner) >= 90 }

  for _ in 0..12 {
    _ = robbed.claims.review(old_tree, Survey { stock: 2400, at_edge: 8, beyond: 0 })
  }

  settle(edit rings, robbed)
  expect inked(rings, robbed, old_tree) >= 90
}

test "a ring follows its border in, and blows outward and away when the claim ends" {
  var world = World(1), rings = Territories()
  settle(edit rings, world)
  for _ in 0..4 {
    _ = world.claims.review(old_tree, Survey { stock: 8, at_edge: 0, beyond: 0 })
  }

  settle(edit rings, world)
  expect world.claims.held[old_tree].circle.reach == 16 and inked(rings, world, old_tree) >= 90

  _ = world.claims.review(old_tree, Survey { stock: 0, at_edge: 0, beyond: 0 })
  settle(edit rings, world, seconds: 1)
  expect rings.rings.any(ring => ring.owner == old_tree and ring.radius > 19)
  settle(edit rings, world, seconds: 1)
  expect rings.rings.map(ring => ring.owner) == [0, 1, 2, 3, 4, 5]
}

test "all winter, a ring is as frayed as the card says, and fully so when its owner gives up" {
  set_time_limit(120s)
  var world = World(1), rings = Territories(), losses = 0
  while world.calendar.days_left() > 0 {
    world.step()
    rings.follow(world)
    for ring in rings.rings.filter(ring => ring.gone == 0) {
      (cost, saving) = sums.balance(world, ring.owner)
      expect (ring.strain * F32(saving) - F32(cost)).abs() < 1
    }

    for event in world.events {
      if event is :gave_up(owner, _, _, _) | :stripped(owner, _) {
        expect rings.rings.last_where(ring => ring.owner == owner)?.strain == 1
        losses += 1
      }
    }
  }

  // Those that last until spring blow away as they were.
  expect losses > 20 and rings.rings.any(ring => ring.gone > 0 and ring.strain < 0.5)
}

test "the ring of an owner that's left with no fruit is fully frayed too" {
  var world = World(1), rings = Territories()
  settle(edit rings, world)
  helpers.strip(edit world, old_tree)
  world.step()
  rings.follow(world)
  expect rings.rings.filter(ring => ring.strain == 1).map(ring => ring.owner) == [old_tree]
}

test "with no tick, a string that's taken down frays each ring by its owner's new sums" {
  var world = helpers.sated_village(), rings = Territories()
  expect strings.hang(edit world, vec2(96, 97))
  _ = helpers.run_for(edit world, 4)
  helpers.send_wanderers_away(edit world)

  // The lane tree's owner takes in this one, and is left with its tree.
  expect strings.hang(edit world, vec2(69, 55))
  _ = helpers.run_for(edit world, 15)
  world.claims.note(1, Tally { cost: 9000 })
  settle(edit rings, world)
  before = copy rings.rings
  for site in [7, 8] {
    expect strings.take_down(edit world, site)
    rings.fray(world)
  }

  (cost, saving) = sums.balance(world, 1)
  expect rings.rings[1] == Ring { ..before[1], strain: F32(cost) / F32(saving) }
  expect rings.rings[1].strain > before[1].strain and rings.rings[2..7] == before[2..7]
  expect rings.rings[7].strain == 1 and 0 < rings.rings[7].gone < 0.015
}

fn brightness(color: Rgb) -> F32 {
  color.r * 0.2126 + color.g * 0.7152 + color.b * 0.0722 + 0.05
}

// Of 100 places around a ring, at how many it's twice or half as bright as the land or sky behind.
fn stands_out(ring: Ring, light: Light) -> Int {
  List.filled_by(100, step => direction(F32(step) * tau / 100)).count(heading => {
    List.filled_by(29, k => heading * (ring.radius + F32(k - 14) * 0.1)).any(offset => {
      (at, ink) = (ring.center + offset, ring.color_at(offset, light))
      behind = if at.y > fields.far_edge(at.x) {
        fields.color_at(at, light)
      } else {
        sky.color_at(at, light)
      }

      not (0.5 < brightness(behind.mix(ink.rgb(), ink.a)) / brightness(behind) < 2)
    })
  })
}

test "a ring of any color stands out all night, around any tree or in the sky, in any weather" {
  set_time_limit(120s)
  var world = World(1), rings = Territories(), calendar = Calendar()
  settle(edit rings, world)
  in_the_sky = Ring { ..rings.rings[0], center: vec2(120, 42), radius: 6 }
  for _ in 0..each(2190, 2400, 2590) { calendar.step() }
  light = Light.new(calendar, each(F32(0), 1), 0.25)
  expect calendar.is_night()
  for ring in rings.rings + [in_the_sky] {
    for dye in dyes + string_dyes {
      expect stands_out(Ring { ..ring, color: srgb(dye) }, light) >= 85
    }
  }
}
