// How the page speaks of birds, and of what they do.
import ../rules/ledger { BirdId, bite_energy }
import ../world/event { Event }
import ../world/world { World }

const beginnings: List<Text> = [
  "Ka", "Mi", "To", "Su", "Ha", "Yu", "No", "Chi", "Ri", "Mo", "Sa", "Ko",
]

const endings: List<Text> = ["ro", "ki", "na", "ta", "me", "zu", "ri", "bo"]

pub fn name_of(id: BirdId) -> Text {
  "{beginnings[id % 12]}{endings[(id / 12 + id % 12 * 3) % 8]}"
}

// Energy is shown as the bites that would supply it.
pub fn in_bites(energy: Int) -> Text { (F64(energy) / F64(bite_energy)).to_fixed(1) }

// A piece of news, and the site that it's about.
pub data Story { text: Text, site: Size }

pub fn story_of(event: Event, world: World) -> Story? {
  sites = world.orchard.sites
  match event {
    :staked(bird, site) => Story { text: "{name_of(bird)} claims {sites[site].name}.", site }
    :raided(owner, site, birds) => Story {
      text: "A flock of {birds} falls on {name_of(owner)} at {sites[site].name}.",
      site,
    }
    :gave_up(bird, site, cost, saving) => Story {
      text: "{name_of(bird)} gives up {sites[site].name}: chasing cost {in_bites(cost)} bites, to save {saving / bite_energy}.",
      site,
    }
    :stripped(bird, site) => Story { text: "{name_of(bird)} has nothing left to guard.", site }
  }
}
