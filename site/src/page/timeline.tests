import shading { vec2 }
import ./journal { Journal }
import ./words
import ../world/calendar { winter_ticks }
import ../world/migration
import ../world/sums

fn play_to(edit timeline: Timeline, tick: Int) {
  while timeline.tick < tick { _ = timeline.step() }
}

// The persimmons, the owners and the wanderers.
fn census(timeline: Timeline) -> (Int, Int, Int) {
  world = timeline.shown.world
  (fruit, owners) = (world.ledger.fruit.count(fruit => fruit.bites > 0), world.claims.held.size)
  (fruit, owners, migration.birds_here(world) - owners)
}

// Brings a cold snap at tick 2,700 of the first winter, and plays on to 3,600.
fn with_a_snap() -> Timeline {
  var timeline = Timeline(1)
  play_to(edit timeline, 2700)
  expect timeline.meddle(:cold_snap)
  play_to(edit timeline, 3600)
  timeline
}

test "a cold snap comes again by itself, until the viewer starts afresh from before it" {
  set_time_limit(120s)
  var timeline = with_a_snap()
  first_time = copy timeline.shown
  expect census(timeline) == (385, 3, 81)

  timeline.go_to(2400)
  expect timeline.shown == straight_through([], 2400, 2400)
  play_to(edit timeline, 3600)
  expect timeline.shown == first_time
  play_to(edit timeline, winter_ticks)
  expect words.farewell_of(timeline.shown.world)
    == "The village saw 47 thrushes through to spring, and 2 had to leave hungry."

  timeline.go_to(2700)
  expect not timeline.shown.world.calendar.is_cold()
  timeline.start_afresh()
  play_to(edit timeline, 3600)
  expect census(timeline) == (396, 7, 41) and timeline.dropped[30].claims == 3
  play_to(edit timeline, winter_ticks)
  expect census(timeline).0 == 60 and not timeline.readings().any(reading => reading.is_cold)
  expect words.farewell_of(timeline.shown.world)
    == "The village saw 48 thrushes through to spring, and 1 had to leave hungry."
}

test "a cold snap that's brought while behind takes the place of one that's ahead" {
  set_time_limit(120s)
  var timeline = with_a_snap()
  timeline.go_to(1800)
  expect timeline.meddle(:cold_snap) and not timeline.is_behind()
  play_to(edit timeline, 3600)
  expect not timeline.shown.world.calendar.is_cold() and census(timeline) == (333, 6, 78)
  play_to(edit timeline, winter_ticks)
  expect words.farewell_of(timeline.shown.world)
    == "The village saw 48 thrushes through to spring, and 2 had to leave hungry. Of those, 1 was back by spring."
}

test "a string is hung again in the same place, and only once, however often it's replayed" {
  var timeline = Timeline(1)
  play_to(edit timeline, 600)
  expect timeline.meddle(:hang(vec2(120, 42)))
  string = copy timeline.shown.world.orchard.sites[7]
  play_to(edit timeline, 1200)
  for _ in 0..3 {
    timeline.go_to(600)
    expect timeline.shown.world.orchard.sites[7..] == []
    _ = timeline.step()
    expect timeline.shown.world.orchard.sites[7..] == [string]
    expect timeline.shown.world.bites_at(7) == 12 * 8
    play_to(edit timeline, 1200)
    expect timeline.shown.world.orchard.sites[7..] == [string]
  }
}

test "a string is taken down again at its own tick, however often it's replayed" {
  var timeline = Timeline(1)
  play_to(edit timeline, 600)
  expect timeline.meddle(:hang(vec2(120, 42)))
  play_to(edit timeline, 605)
  expect timeline.meddle(:take_down(7)) and census(timeline) == (417, 7, 41)
  play_to(edit timeline, 1200)
  first_time = copy timeline.shown
  for _ in 0..3 {
    timeline.go_to(600)
    for tick in 600..=606 {
      expect census(timeline).0 == (if 601 <= tick <= 605 { 429 } else { 417 })
      _ = timeline.step()
    }

    play_to(edit timeline, 1200)
    expect timeline.shown == first_time
  }
}

test "a step returns just the deeds that it replays, and those of the furthest moment too" {
  var timeline = Timeline(1)
  (string, taking_down) = (Deed.hang(vec2(120, 42)), Deed.take_down(7))
  play_to(edit timeline, 1)
  expect timeline.meddle(string) and timeline.step() == []
  expect timeline.meddle(:cold_snap) and timeline.step() == []
  expect timeline.meddle(taking_down)
  timeline.go_to(0)
  expect List.filled_by(4, _ => timeline.step()) == [[], [string], [:cold_snap, taking_down], []]
}

test "a ninth string drops nothing, and nor does taking down what isn't up, or anything in spring" {
  set_time_limit(120s)
  var timeline = Timeline(1)
  play_to(edit timeline, 60)
  for _ in 0..8 { expect timeline.meddle(:hang(vec2(120, 42))) }
  play_to(edit timeline, winter_ticks - 10)
  expect timeline.meddle(:hang(vec2(120, 42)))
  expect strings.still_up(timeline.shown.world) == [8, 15]
  play_to(edit timeline, winter_ticks + 600)
  for (tick, deed) in [
    (290, Deed.hang(vec2(30, 42))),
    (winter_ticks, :hang(vec2(30, 42))),
    (winter_ticks, :cold_snap),
    (60, :take_down(7)),
    (290, :take_down(6)),
    (winter_ticks - 1, :take_down(7)),
    (winter_ticks, :take_down(15)),
  ] {
    timeline.go_to(tick)
    before = copy timeline
    expect not timeline.meddle(deed) and timeline == before
  }
}

// ## A viewer who never goes back

// The model is the list of deeds that are kept. This plays it from the start, up to `last`, with
// that tick's own deeds only if it's the furthest.
fn straight_through(kept: [(Int, Deed)], last: Int, furthest: Int) -> Stage {
  var world = World(1), journal = Journal(), scene = Scene()
  for tick in 0..=last {
    if tick > 0 {
      world.step()
      journal.follow(world)
      scene.follow(world)
    }

    for (at, deed) in kept {
      if at != tick or tick == last < furthest { continue }
      match deed {
        :hang(wanted) => expect strings.hang(edit world, wanted)
        :take_down(site) => {
          expect strings.take_down(edit world, site)
          journal.tell_news(world)
          scene.fray_rings(world)
        }
        :cold_snap => world.calendar.bring_cold_snap()
      }
    }
  }

  Stage { world, journal, scene }
}

// These are chosen so that moves often meet at the same tick, and at or beside a checkpoint.
table Span | ticks: Int {
  one      | 1
  short    | 60
  nearly   | 299
  whole    | 300
}

type Move =
  | play(Span)
  | back(Span)
  | on(Span)
  | to_deed(u8)
  | hang(u8)
  | take_down(u8)
  | snap
  | afresh

fn check_moves(moves: [Move]) {
  var timeline = Timeline(1), kept = List<(Int, Deed)>(), dropped = List<Reading>()
  var tick = 0, furthest = 0
  for move in moves {
    var deed: Deed? = none
    match move {
      :play(span) => {
        (tick, furthest) = (tick + span.ticks, max(tick + span.ticks, furthest))
        for _ in 0..span.ticks { _ = timeline.step() }
      }
      :back(span) => {
        timeline.go_to(tick - span.ticks)
        tick = max(tick - span.ticks, 0)
      }
      :on(span) => {
        timeline.go_to(tick + span.ticks)
        tick = min(tick + span.ticks, furthest)
      }
      :to_deed(number) => {
        if kept.size > 0 { tick = kept[Int(number) % kept.size].0 }
        timeline.go_to(tick)
      }
      :hang(x) => {
        has_room = strings.still_up(timeline.shown.world).size < 8
        expect timeline.meddle(:hang(vec2(F32(x), 42))) == has_room
        if has_room { deed = :hang(vec2(F32(x), 42)) }
      }
      :take_down(number) => {
        up = strings.still_up(timeline.shown.world)
        site = if up.is_empty() { Int(number) } else { up[Int(number) % up.size] }
        expect timeline.meddle(:take_down(site)) == up.has(site)
        if up.has(site) { deed = :take_down(site) }
      }
      :snap => {
        expect timeline.meddle(:cold_snap)
        deed = :cold_snap
      }
      :afresh => timeline.start_afresh()
    }

    if tick < furthest and (deed is not none or move == :afresh) {
      dropped = straight_through(kept, furthest, furthest).journal.readings
      kept.retain(((at, _)) => at < tick)
      furthest = tick
    }

    if deed is some(done) { kept.push((tick, done)) }
    expect (timeline.tick, timeline.furthest) == (tick, furthest)
    expect timeline.shown == straight_through(kept, tick, furthest)
    expect timeline.readings() == straight_through(kept, furthest, furthest).journal.readings
    expect timeline.dropped == dropped
    check_owners(timeline.shown.world)
  }
}

// Whenever the viewer might look, each owner has fruit, and a cost that's no more than its saving.
fn check_owners(world: World) {
  for id, held in world.claims.held {
    (cost, saving) = sums.balance(world, id)
    expect cost <= saving
    expect world.ledger.fruit.any(fruit => fruit.bites > 0 and held.circle.contains(fruit.point))
  }
}

test "the village, news and picture are those of a viewer who never went back" (moves: [Move; 14]) {
  set_time_limit(300s)
  check_moves(moves)
}

test "going back changes nothing when deeds fall on a checkpoint, the furthest moment or the start" {
  set_time_limit(120s)
  check_moves([
    :hang(20), :back(:one), :play(:whole), :snap, :hang(90), :hang(90), :back(:one), :play(:one),
    :back(:short), :on(:whole), :play(:whole), :to_deed(1), :hang(150), :play(:whole), :play(:one),
    :to_deed(0), :afresh, :play(:whole), :play(:whole), :play(:short), :back(:one), :snap,
  ])
}

test "going back changes nothing when a string goes in the tick that it's hung in, or while behind" {
  set_time_limit(120s)
  check_moves([
    :hang(20), :take_down(0), :hang(20), :play(:whole), :hang(90), :take_down(0), :snap,
    :play(:whole), :take_down(0), :to_deed(0), :take_down(7), :on(:whole), :play(:one),
    :on(:whole), :to_deed(4), :take_down(0), :play(:short), :back(:whole), :take_down(0),
  ])
}

test "a jump finds none of the white fade that opens a winter, but does find the one that ends it" {
  set_time_limit(120s)
  var first = Timeline(1)
  while first.shown.world.calendar.ticks_to_next_winter() > 0 { _ = first.step() }
  faded = copy first.shown.scene
  first.go_to(0)
  first.go_to(first.furthest)
  expect first.shown.scene == faded and faded.for_next_winter() != Scene()

  var second = Timeline(2, scene: faded.for_next_winter())
  play_to(edit second, 60)
  expect second.shown.scene.for_next_winter() != Scene()
  play_to(edit second, each(60, 700))
  for tick in [0, 1, 60, 299, 300, 301, 700] {
    second.go_to(tick)
    expect second.shown.scene.for_next_winter() == Scene()
  }
}
