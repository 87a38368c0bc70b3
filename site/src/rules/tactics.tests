const peckish = Prospect {
  reserve: 6000,
  nerve: 0,
  reach: 12,
  is_owner_busy: false,
  missing: 6,
  is_cold: false,
}

test "a richer claim takes a larger flock, and the cold makes it smaller" {
  expect [2, 90, 450, 900].map(stock => flock_needed(stock, false)) == [3, 6, 11, 17]
  expect flock_needed(450, true) == 10
}

test "a wanderer waits for a flock that's well on its way" {
  expect choose(peckish) == :wait_for_flock
}

test "a wanderer slips in alone if the owner is busy, the wait is long, or it's bold" {
  expect choose(Prospect { ..peckish, is_owner_busy: true }) == :slip_in
  expect choose(Prospect { ..peckish, missing: 13 }) == :slip_in
  expect choose(Prospect { ..peckish, nerve: 2000 }) == :slip_in
}

test "even a timid bird goes alone if it can't last until the flock is ready" {
  expect choose(Prospect { ..peckish, nerve: -3000, reserve: 1440 }) == :slip_in
  expect choose(Prospect { ..peckish, nerve: -3000, reserve: 1441 }) == :wait_for_flock
}
