test "a journal keeps the three newest stories, and a reading for every two seconds" {
  var world = World(1), journal = Journal(), told = List<Story>()
  for _ in 0..60 * ticks_per_second {
    world.step()
    journal.follow(world)
    told.append(world.events.filter_map(event => words.story_of(event, world)))
  }

  expect journal.entries.map(entry => entry.story) == told.reversed()[..3]
  expect journal.readings.size == 30 and journal.readings[0].claims == 7
}

test "the outline steps from one reading to the next" {
  readings = [Reading { claims: 7, is_cold: false }, Reading { claims: 2, is_cold: true }]
  expect outline(readings) == "0,0 0,-7 1,-7 1,-2 2,-2 2,0"
}
