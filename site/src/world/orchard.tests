import ../rules/tactics
import ./calendar

test "the orchard and the ledger list the same fruit, and each hangs in its own tree's crown" {
  var ledger = Ledger()
  orchard = Orchard(edit ledger)
  expect orchard.fruit.size == ledger.fruit.size
  for fruit in orchard.fruit {
    plot = village.plots[fruit.site]
    expect (fruit.stalk - plot.crown).length() <= plot.radius
  }
}

test "every tree has enough to last a resting bird until spring" {
  var ledger = Ledger()
  orchard = Orchard(edit ledger)
  needed = calendar.winter_ticks / calendar.ticks_per_second * tactics.resting_rate(false)
  for tree in orchard.trees { expect tree.tips.size * 8000 > needed }
}
