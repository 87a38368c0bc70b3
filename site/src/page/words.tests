test "no two birds have the same name" {
  expect Set.of(List.filled_by(ledger.bird_count, id => name_of(id))).size == ledger.bird_count
}

test "an owner that gives up is reported with its cost and then its saving" {
  expect story_of(:gave_up(1, 6, 4680, 3000), World(1))?.text
    == "Mita gives up the old tree: chasing cost 4.7 bites, to save 3."
}
