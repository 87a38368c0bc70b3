import ../world/helpers { old_tree, sated_village, send_intruder }
import ../world/strings

test "each bite leaves one crumb in the snow under its tree" {
  var world = sated_village(), specks = Specks()
  send_intruder(edit world, 20, old_tree)
  for _ in 0..7 * 60 {
    world.step()
    specks.follow(world)
  }

  fallen = specks.specks.filter(speck => speck.color == pulp and speck.at.y > 115)
  expect fallen.size == world.ledger.eaten > 0
}

test "an owner leaves a streak of its color behind it while it chases, and at no other time" {
  var world = sated_village(), specks = Specks(), path = List<Vec2>(), quiet_ticks = 60
  send_intruder(edit world, 20, old_tree)
  for _ in 0..6 * 60 {
    world.step()
    specks.follow(world)
    streak = specks.specks.filter(speck => speck.color == srgb(territories.dye_of(old_tree)))
    if world.birds[old_tree].doing == :chasing {
      path.push(world.birds[old_tree].body.at - vec2(0, 1.5))
      quiet_ticks = 0
      expect every at in path[max(path.size - 30, 0)..] { streak.any(speck => speck.at == at) }
    } else {
      quiet_ticks += 1
    }

    expect streak.all(speck => path.has(speck.at))
    expect quiet_ticks < 40 or streak.is_empty()
  }

  expect path.size > 30 and quiet_ticks > 40
}

test "a new string makes a puff of snow, unless it was taken down in the same tick" {
  var world = sated_village(), specks = Specks()
  for x in [F32(70), 120] { expect strings.hang(edit world, vec2(x, 42)) }
  expect strings.take_down(edit world, 7)
  world.step()
  specks.follow(world)
  expect specks.specks.size == 50
  expect specks.specks.all(speck => (speck.at - vec2(120, 42)).length() < 1)
}
