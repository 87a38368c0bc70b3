const plenty = Survey { stock: 240, at_edge: 12, beyond: 30 }

fn circle_at(x: circle.Coordinate) -> Circle { Circle { center: Point { x, y: 0 }, reach: 6 } }

fn one_owner() -> Claims {
  var claims = Claims()
  expect claims.stake(0, 0, circle_at(0))
  claims
}

test "a claim may touch its neighbor, but not cross it" {
  var claims = one_owner()
  expect not claims.stake(1, 1, circle_at(11))
  expect claims.stake(1, 1, circle_at(12))
  expect [5, 6, 7].map(x => claims.owner_of(circle_at(x).center)) == [some(0), none, some(1)]
}

test "a claim grows until it meets a neighbor, and shrinks no further than its least reach" {
  var claims = one_owner()
  expect claims.stake(1, 1, circle_at(15))
  for _ in 0..9 { _ = claims.review(0, plenty) }
  expect claims.held[0].circle.reach == 9

  for _ in 0..9 {
    _ = claims.review(0, Survey { stock: 6, at_edge: 0, beyond: 0 })
  }

  expect claims.held[0].circle.reach == 6
}

test "an owner chases one intruder at a time" {
  var claims = one_owner()
  expect claims.start_chase(0, 7)
  expect not claims.start_chase(0, 8)
  expect claims.held[0].quarry == 7

  claims.end_chase(0)
  expect claims.start_chase(0, 8)
}

test "a chase is remembered for twelve seconds" {
  var claims = one_owner()
  claims.note(0, Tally { cost: 900, repelled: 1 })
  for _ in 0..11 { _ = claims.review(0, plenty) }
  expect claims.held[0].recent() == Tally { cost: 900, repelled: 1 }

  _ = claims.review(0, plenty)
  expect claims.held[0].recent() == Tally {}
}

test "costs add up over the seconds until the owner gives up" {
  var claims = one_owner()
  claims.note(0, Tally { cost: 13_000 })
  expect claims.review(0, plenty) == :shrink
  claims.note(0, Tally { cost: 1 })
  expect claims.review(0, plenty) == :abandon
  expect claims.held.is_empty()
}
