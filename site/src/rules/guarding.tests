const orchard = Survey { stock: 240, at_edge: 12, beyond: 30 }

test "the saving is a meal for each chase and one more, and a share of the stock, less thefts" {
  expect expected_saving(Tally {}, 240) == 13_000
  expect expected_saving(Tally { repelled: 2, stolen: 5 }, 240) == 14_000
  expect expected_saving(Tally { repelled: 2 }, 4) == 4000
  expect expected_saving(Tally { stolen: 99 }, 240) == 0
}

test "rising costs take an owner from expanding to giving up, and a tie isn't enough" {
  verdicts = [3250, 3251, 6500, 6501, 13_000, 13_001].map(cost => judge(Tally { cost }, orchard))
  expect verdicts == [:expand, :hold, :hold, :shrink, :shrink, :abandon]
}

test "a quiet owner stops at the last fruit, and draws in from bare branches" {
  expect judge(Tally {}, Survey { ..orchard, beyond: 0 }) == :hold
  expect judge(Tally {}, Survey { stock: 240, at_edge: 0, beyond: 0 }) == :shrink
  expect judge(Tally {}, Survey { stock: 0, at_edge: 0, beyond: 30 }) == :abandon
}

test "a bird stakes a claim among a few others, but not in a feast or for a scrap" {
  expect [0, 2, 3, 30].map(crowd => is_worth_staking(crowd, 240, false))
    == [true, true, true, false]
  expect not is_worth_staking(4, 240, false) and not is_worth_staking(3, 240, true)
  expect not is_worth_staking(0, 3, false)
}
