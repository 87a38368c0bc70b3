import ../world/helpers { sated_village }
import ../world/resting

test "no two birds have the same name" {
  expect Set.of(List.filled_by(ledger.bird_count, id => name_of(id))).size == ledger.bird_count
}

test "an owner that gives up is reported with its cost and then its saving" {
  expect story_of(:gave_up(1, 6, 4680, 3000), World(1))?.text
    == "Mita gives up the old tree after spending 4.7 bites to save 3."
}

test "each kind of story is about its own bird, and a flock's is about the owner" {
  events: List<Event> = [
    :staked(21, 6), :gave_up(21, 6, 4680, 3000), :stripped(21, 6), :raided(21, 6, 9),
    :crowded_out(21, 6, 9),
  ]
  for event in events { expect story_of(event, World(1))?.bird == 21 }
}

test "a bird in a flock says how many it has and how many it needs" {
  var world = World(1)
  flocks.join(edit world, 20, 0)
  (world.flocks[0].target, world.flocks[0].needed) = (6, 15)
  expect activity_of(20, world) == "In a flock of 1, which needs 15 to take the old tree."
}

test "the same fruit is a store to its owner and a theft to anyone else" {
  var world = World(1)
  for id in [0, 20] { world.birds[id].doing = :feeding(FruitId(3)) }
  expect activity_of(0, world) == "Eating from its own store."
  expect activity_of(20, world) == "Slipping past Karo for a bite."
}

test "an owner that only just gives up isn't said to have broken even" {
  expect story_of(:gave_up(1, 6, 3003, 3000), World(1))?.text
    == "Mita gives up the old tree after spending 3.1 bites to save 3."
  expect story_of(:gave_up(1, 6, 13, 0), World(1))?.text
    == "Mita gives up the old tree after spending 0.1 bites to save none."
}

test "a cost looks greater than a saving just when it is, and is right to a tenth of a bite" {
  for cost in 0..=20_000 {
    shown = in_bites(cost).to_float() else panic("it's a number")
    expect (shown - F64(cost) / 1000.0).abs() < 0.1
    for bites in [cost / 1000, cost / 1000 + 1] {
      expect in_bites(bites * 1000) == "{bites}.0"
      expect (shown > F64(bites)) == (cost > bites * 1000)
    }
  }
}

test behind_by {
  1      => "0:01 behind"
  310    => "0:06 behind"
  900    => "0:15 behind"
  3541   => "1:00 behind"
  30_360 => "8:26 behind"
}

const kata = 36
const riki = 20

// Each pair is a bird that runs out and sets off for the hills, and the one that then takes its
// place, which may be itself. So there are always 48 to see the spring.
fn farewell_after(departures: [(BirdId, BirdId)]) -> Text {
  var world = sated_village()
  for (leaver, newcomer) in departures {
    _ = world.ledger.burn(leaver, ledger.full_reserve)
    while world.birds[leaver].doing != :leaving { world.step() }
    world.ledger.arrive(newcomer, ledger.full_reserve)
    resting.rest(edit world, newcomer)
  }

  while world.calendar.ticks < calendar.winter_ticks - 1 { world.calendar.step() }
  world.step()
  farewell_of(world)
}

test "the farewell counts a bird once, however often it left, and says if it came back" {
  expect name_of(kata) == "Kata" and name_of(riki) == "Riki"
  both_left = "The village saw 48 thrushes through to spring, and 2 had to leave hungry."
  expect farewell_after([(kata, kata), (kata, kata), (riki, 60)])
    == "{both_left} Of those, 1 was back by spring."
  expect farewell_after([(kata, kata), (kata, 61), (riki, 60)]) == both_left
  expect farewell_after([(kata, kata), (riki, riki)])
    == "{both_left} Of those, 2 were back by spring."
}

test "the farewell has no more to say if nobody left" {
  expect farewell_after([])
    == "The village saw 48 thrushes through to spring, and 0 had to leave hungry."
}

// Each sentence for a bird with nothing to do, and what has to be so of the bird.
fn is_true_of(said: Str, id: BirdId, world: World) -> Bool {
  (is_perched, is_night) = (world.birds[id].body.is_perched(), world.calendar.is_night())
  (reserve, line) = (world.ledger.reserves[id], foraging.hunger_line(world, id))
  match said {
    "Flying to a perch." => not is_perched
    "Dozing until dawn." => is_perched and is_night
    "Resting until it's hungry." => is_perched and not is_night and reserve >= max(line, 1000)
    "Hungry, and looking for food." => is_perched and not is_night and reserve < line
    "Keeping watch." => world.claims.held.has(id) and not is_night
    else => false
  }
}

test "through a winter of plenty and then of famine, the card is true of each idle bird" {
  set_time_limit(300s)
  var world = World(each(1, 2)), heard = Set<Text>()
  for tick in 1..calendar.winter_ticks {
    if tick >= 18_000 and tick % 1500 == 0 { world.calendar.bring_cold_snap() }
    world.step()
    for id, bird in world.birds {
      if bird.doing is not :resting(_) | :watching(_, _) { continue }
      said = activity_of(id, world)
      expect is_true_of(said, id, world)
      heard.add(said)
    }
  }

  expect heard.size == 5
}
