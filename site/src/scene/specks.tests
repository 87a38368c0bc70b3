import ../world/helpers { old_tree, sated_village, send_intruder }

test "each bite leaves one crumb in the snow under its tree" {
  var world = sated_village(), specks = Specks()
  send_intruder(edit world, 20, old_tree)
  for _ in 0..7 * 60 {
    world.step()
    specks.follow(world, 1.0 / 60.0)
  }

  fallen = specks.specks.filter(speck => speck.color == pulp and speck.at.y > 115)
  expect fallen.size == world.ledger.eaten > 0
}
