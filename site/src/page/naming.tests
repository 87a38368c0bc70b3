// Whatever becomes of the strings, the cards, the news and X speak of what an owner really guards.
import shading { vec2 }
import ./words { activity_of, name_of, standing_of, story_of }
import ../rules/ledger { bird_count }
import ../world/calendar { ticks_per_second, winter_ticks }
import ../world/checkers/ownership { site_guarded }
import ../world/dice { Dice }
import ../world/strings
import ../world/village
import ../world/world { World }

// Returns how many owners have outlived their strings.
fn check_owners(world: World) -> Int {
  up = strings.still_up(world)
  var outlived = 0
  for owner, held in world.claims.held {
    site = site_guarded(held, world.ledger) else panic("an owner has fruit")
    name = world.orchard.sites[site].name
    expect standing_of(owner, world) == "owner of {name}"
    expect strings.next_to_take_down(world, owner) == (if site >= 7 { site } else { up.last() })
    if site != held.staked_site { outlived += 1 }

    for id, bird in world.birds {
      is_about_it = match bird.doing {
        :fleeing(_, from) => from == held.staked_site
        :flocking(number) => world.flocks[number].target == held.staked_site
        else => false
      }

      if is_about_it { expect activity_of(id, world).contains(name) }
    }

    for event in world.events {
      if event is :raided(bird, at, _) | :crowded_out(bird, at, _)
          and (bird, at) == (owner, held.staked_site) {
        expect story_of(event, world)?.text.ends_with(" at {name}.") == true
      }
    }
  }

  outlived
}

fn all_that_is_said(world: World) -> List<Text> {
  here = List.filled_by(bird_count, id => id).filter(id => world.birds[id].is_here())
  cards = here.map(id => "{name_of(id)}, {standing_of(id, world)}. {activity_of(id, world)}")
  cards + world.events.filter_map(event => story_of(event, world)?.text)
}

// The viewer hangs strings beside the trees and each other, and takes them down again. For the
// second half of each day, none is up.
test "a claim is named for what it holds, and no string is spoken of long after the last has gone" {
  set_time_limit(300s)
  var outlived = 0
  for seed in 1..=4 {
    var world = World(seed), viewer = Dice(-seed), last_up = 0
    for tick in 1..winter_ticks {
      world.step()
      is_busy = tick % (48 * ticks_per_second) < 24 * ticks_per_second
      if is_busy and viewer.one_in(200) {
        _ = strings.hang(edit world, village.plots[viewer.below(3)].crown + viewer.within(9))
      }

      if not strings.still_up(world).is_empty() { last_up = tick }

      // A bird or a flock that's on its way to a string has this long to find that it's gone.
      if tick > last_up + 10 * ticks_per_second {
        expect all_that_is_said(world).filter(said => said.contains("string")) == []
      }

      if tick % 10 == 0 or not world.events.is_empty() { outlived += check_owners(world) }

      if viewer.one_in(if is_busy { 600 } else { 30 })
          and strings.still_up(world).first() is some(oldest) {
        expect strings.take_down(edit world, oldest)
        outlived += check_owners(world)
      }
    }
  }

  expect outlived > 1000
}
