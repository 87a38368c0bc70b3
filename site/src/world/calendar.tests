fn after(seconds: u16) -> Calendar { Calendar { ticks: Int(seconds) * ticks_per_second } }

test "the days count down to spring" {
  expect [u16(0), 47, 48, 479, 480].map(seconds => after(seconds).days_left()) == [10, 10, 9, 1, 0]
}

test "each day has a short night" {
  expect [u16(0), 36, 37, 43, 44].filter(seconds => after(seconds).is_night()) == [37, 43]
}

test "a cold snap lasts 25 seconds from the last time that it was brought" {
  var calendar = Calendar()
  calendar.bring_cold_snap()
  for _ in 0..600 { calendar.step() }
  calendar.bring_cold_snap()
  for _ in 0..1499 { calendar.step() }
  expect calendar.is_cold()
  calendar.step()
  expect not calendar.is_cold()
}

test "a cold snap ends when spring comes" {
  var calendar = after(479)
  calendar.bring_cold_snap()
  for _ in 0..60 { calendar.step() }
  expect calendar.is_spring() and not calendar.is_cold()
  calendar.bring_cold_snap()
  expect not calendar.is_cold()
}
