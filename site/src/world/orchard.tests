import ../rules/tactics
import ./calendar

test "the orchard and the ledger list the same fruit, and each hangs in its own tree's crown" {
  var ledger = Ledger()
  orchard = Orchard(edit ledger)
  listed = orchard.sites.flat_map(site => site.fruit)
  expect listed == List.filled_by(ledger.fruit.size, number => FruitId(number))
  for id: FruitId, fruit in ledger.fruit {
    plot = village.plots[fruit.site]
    expect orchard.sites[fruit.site].fruit.has(id)
    expect (fruit.stalk - plot.crown).length() <= plot.radius
    expect (fruit.stalk - place_of(fruit.point)).length() < 0.71
  }
}

test "every tree has enough to last a resting bird until spring" {
  var ledger = Ledger()
  orchard = Orchard(edit ledger)
  needed = calendar.winter_ticks / calendar.ticks_per_second * tactics.resting_rate(false)
  for tree in orchard.trees { expect tree.tips.size * 8000 > needed }
}
