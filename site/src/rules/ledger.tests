fn hang_one(edit ledger: Ledger) -> FruitId { ledger.hang(Vec2.zero(), Point { x: 0, y: 0 }, 0) }

test "two birds that share a fruit get eight bites between them" {
  var ledger = Ledger()
  fruit = hang_one(edit ledger)
  for _ in 0..5 {
    _ = ledger.bite(0, fruit)
    _ = ledger.bite(1, fruit)
  }

  expect ledger.fruit.map(hung => hung.bites) == [0] and ledger.eaten == 8
  expect ledger.reserves[0] == 4000 and ledger.reserves[1] == 4000
}

test "a full bird leaves the fruit whole" {
  var ledger = Ledger()
  fruit = hang_one(edit ledger)
  ledger.arrive(0, 9001)
  expect not ledger.bite(0, fruit)
  expect ledger.fruit.map(hung => hung.bites) == [8]
}

test "fruit that's taken away feeds no bird, and other sites keep theirs" {
  var ledger = Ledger()
  _ = hang_one(edit ledger)
  opened = ledger.hang(Vec2.zero(), Point { x: 0, y: 0 }, 7)
  _ = ledger.hang(Vec2.zero(), Point { x: 0, y: 0 }, 7)
  expect ledger.bite(0, opened)
  ledger.take_away(7)
  expect not ledger.bite(0, opened)
  expect ledger.fruit.map(hung => hung.bites) == [8, 0, 0]
  expect (ledger.eaten, ledger.taken, ledger.reserves[0]) == (1, 15, 1000)
}

test "a bird can't burn more than it has" {
  var ledger = Ledger()
  ledger.arrive(3, 500)
  expect ledger.burn(3, 200) == 200
  expect ledger.burn(3, 900) == 300
  expect ledger.reserves[3] == 0 and ledger.burned == 500
}
