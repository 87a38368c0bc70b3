test "no two birds have the same name" {
  expect Set.of(List.filled_by(ledger.bird_count, id => name_of(id))).size == ledger.bird_count
}

test "an owner that gives up is reported with its cost and then its saving" {
  expect story_of(:gave_up(1, 6, 4680, 3000), World(1))?.text
    == "Mita gives up the old tree after spending 4.7 bites to save 3."
}

test "a bird in a flock says how many it has and how many it needs" {
  var world = World(1)
  flocks.join(edit world, 20, 0)
  (world.flocks[0].target, world.flocks[0].needed) = (6, 15)
  expect activity_of(20, world) == "In a flock of 1, which needs 15 to take the old tree."
}

test "the same fruit is a store to its owner and a theft to anyone else" {
  var world = World(1)
  for id in [0, 20] { world.birds[id].doing = :feeding(FruitId(3)) }
  expect activity_of(0, world) == "Eating from its own store."
  expect activity_of(20, world) == "Slipping past Karo for a bite."
}

test "an owner that only just gives up isn't said to have broken even" {
  expect story_of(:gave_up(1, 6, 3003, 3000), World(1))?.text
    == "Mita gives up the old tree after spending 3.1 bites to save 3."
  expect story_of(:gave_up(1, 6, 13, 0), World(1))?.text
    == "Mita gives up the old tree after spending 0.1 bites to save none."
}

test "a cost looks greater than a saving just when it is, and is right to a tenth of a bite" {
  for cost in 0..=20_000 {
    shown = in_bites(cost).to_float() else panic("it's a number")
    expect (shown - F64(cost) / 1000.0).abs() < 0.1
    for bites in [cost / 1000, cost / 1000 + 1] {
      expect in_bites(bites * 1000) == "{bites}.0"
      expect (shown > F64(bites)) == (cost > bites * 1000)
    }
  }
}
