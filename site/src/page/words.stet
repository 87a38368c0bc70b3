// How the page speaks of birds, and of what they do.
import ../rules/ledger { BirdId, FruitId, bite_energy }
import ../world/calendar { ticks_per_second }
import ../world/event { Event }
import ../world/flocks { Flock }
import ../world/foraging
import ../world/holdings { name_at }
import ../world/world { World }

const beginnings: List<Text> = [
  "Ka", "Mi", "To", "Su", "Ha", "Yu", "No", "Chi", "Ri", "Mo", "Sa", "Ko",
]

const endings: List<Text> = ["ro", "ki", "na", "ta", "me", "zu", "ri", "bo"]

pub fn name_of(id: BirdId) -> Text {
  "{beginnings[id % 12]}{endings[(id / 12 + id % 12 * 3) % 8]}"
}

// Energy is shown as the bites that would supply it. It's rounded up, so that a cost that's only
// just over a saving doesn't look like a tie.
pub fn in_bites(energy: Int) -> Text {
  tenths = energy.ceil_div(bite_energy / 10)
  "{tenths / 10}.{tenths % 10}"
}

pub fn behind_by(ticks: Int) -> Text {
  seconds = ticks.ceil_div(ticks_per_second)
  "{seconds / 60}:{(seconds % 60).zero_pad(2)} behind"
}

// A piece of news, the site whose color it has, and the bird that it's about. A flock's is about
// the owner that it came for.
pub data Story { text: Text, site: Size, bird: BirdId }

pub fn story_of(event: Event, world: World) -> Story? {
  match event {
    :staked(bird, site) => Story {
      text: "{name_of(bird)} claims {world.orchard.sites[site].name}.",
      site,
      bird,
    }
    :raided(owner, site, birds) => Story {
      text: "A flock of {birds} falls on {name_of(owner)} at {name_at(world, site)}.",
      site,
      bird: owner,
    }
    :crowded_out(owner, site, birds) => Story {
      text: "A flock of {birds} finds no room at {name_at(world, site)}.",
      site,
      bird: owner,
    }
    :gave_up(bird, site, cost, saving) => {
      saved = if saving == 0 { "none" } else { "{saving / bite_energy}" }
      sums = "spending {in_bites(cost)} bites to save {saved}"
      Story { text: "{name_of(bird)} gives up {name_at(world, site)} after {sums}.", site, bird }
    }
    :stripped(bird, site) => Story {
      text: "{name_of(bird)} has nothing left to guard.",
      site,
      bird,
    }
    :bit(_) | :frightened(_) => none
  }
}

pub fn farewell_of(world: World) -> Text {
  (survivors, hungry) = (world.saw_spring.size.with_noun("thrush", "thrushes"), world.left_hungry)
  counts = "The village saw {survivors} through to spring, and {hungry.size} had to leave hungry."
  match hungry.count(id => world.saw_spring.has(id)) {
    0 => counts
    1 => "{counts} Of those, 1 was back by spring."
    back => "{counts} Of those, {back} were back by spring."
  }
}

pub fn standing_of(id: BirdId, world: World) -> Text {
  if holdings.owned_site_of(world, id) is some(site) {
    return "owner of {world.orchard.sites[site].name}"
  }

  if foraging.nerve_of(world, id) > 0 { "a bold wanderer" } else { "a wary wanderer" }
}

pub fn activity_of(id: BirdId, world: World) -> Text {
  match world.birds[id].doing {
    :away | :leaving => "Leaving the village."
    :resting(_) => rest_of(id, world)
    :watching(_, _) if world.calendar.is_night() => rest_of(id, world)
    :watching(_, _) => "Keeping watch."
    :feeding(fruit) => meal_of(id, fruit, world)
    :flocking(number) => errand_of(world.flocks[number], world)
    :fleeing(_, site) => "Being driven from {name_at(world, site)}."
    :settling(site) => "Off to claim {world.orchard.sites[site].name}."
    :chasing => match world.claims.held.get(id)?.quarry {
      some(quarry) => "Chasing {name_of(quarry)}."
      none => "Keeping watch."
    }
  }
}

fn rest_of(id: BirdId, world: World) -> Text {
  if not world.birds[id].body.is_perched() { return "Flying to a perch." }
  if world.calendar.is_night() { return "Dozing until dawn." }
  if foraging.is_hungry(world, id) { return "Hungry, and looking for food." }
  "Resting until it's hungry."
}

fn meal_of(id: BirdId, fruit: FruitId, world: World) -> Text {
  match world.claims.owner_of(world.ledger.fruit[fruit].point) {
    none => "Feasting on unguarded fruit."
    some(owner) if owner == id => "Eating from its own store."
    some(owner) if world.birds[id].comebacks > 0 => "Raiding {name_of(owner)}'s claim."
    some(owner) => "Slipping past {name_of(owner)} for a bite."
  }
}

fn errand_of(flock: Flock, world: World) -> Text {
  target = name_at(world, flock.target)
  if flock.plan == :advancing {
    return "Flying at {target} in a flock of {flock.members.size}."
  }

  "In a flock of {flock.members.size}, which needs {flock.needed} to take {target}."
}
