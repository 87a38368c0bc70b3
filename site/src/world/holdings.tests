import shading { vec2 }
import ./helpers { bite_once, eat_up, sated_village, seat_owner, strip, unseat_owners }
import ./strings

const riki = 20
const lane_tree = 1

// Riki has staked the first of three strings, and its ring takes in the others and part of the lane
// tree. Each of those has just two fruit left inside it.
fn village_with_wide_claim() -> World {
  var world = sated_village()
  unseat_owners(edit world)
  for place in [vec2(70, 55), vec2(70, 41), vec2(70, 68)] { expect strings.hang(edit world, place) }
  _ = seat_owner(edit world, riki, 7, reach: 20)
  for site in [0, 2, 3, 4, 5, 6] { strip(edit world, site) }
  for site in [lane_tree, 8, 9] {
    for fruit in fruit_inside(world, site)[2..] { eat_up(edit world, fruit) }
  }

  world
}

fn fruit_inside(world: World, site: Size) -> List<ledger.FruitId> {
  world.orchard.sites[site].fruit.filter(id => {
    fruit = world.ledger.fruit[id]
    fruit.bites > 0 and world.claims.held[riki].circle.contains(fruit.point)
  })
}

test "the most bites in the ring win, and in a tie a tree does, and then the older string" {
  var world = village_with_wide_claim()
  for fruit in copy world.orchard.sites[7].fruit[1..] { eat_up(edit world, fruit) }
  expect owned_site_of(world, riki) == 7
  if each(false, true) { expect strings.take_down(edit world, 7) } else { strip(edit world, 7) }

  for site in [lane_tree, 8, 9] {
    expect owned_site_of(world, riki) == site
    expect strings.next_to_take_down(world, riki) == (if site == lane_tree { 9 } else { site })
    bite_once(edit world, fruit_inside(world, site)[0])
  }

  expect owned_site_of(world, riki) == lane_tree and world.staked_site_of(riki) == 7
}

test "a claim that has ended keeps the name that it last had" {
  var world = village_with_wide_claim()
  expect name_at(world, 7) == "a string"
  expect strings.take_down(edit world, 7) and name_at(world, 7) == "the lane tree"
  for site in [lane_tree, 8, 9] { strip(edit world, site) }
  world.step()
  expect world.staked_site_of(riki) is none and name_at(world, 7) == "the lane tree"
}
