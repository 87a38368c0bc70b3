// A wanderer's sums: how large a flock it takes to break an owner, and whether to wait for one.
import ./circle { Reach }
import ./guarding { Tally, meal }
import ./ledger { Energy, bite_energy }

pub const smallest_flock = 3
pub const largest_flock = 40

// Wanderers reckon that a raid keeps an owner chasing for this long, and that it drives out this
// many of them meanwhile.
const raid_seconds = 6
const driven_out = 5

// They also reckon that another bird joins a flock this often.
const seconds_per_recruit = 2

// The energy that a second of doing nothing burns.
pub fn resting_rate(is_cold: Bool) -> Size {
  if is_cold { 240 } else { 120 }
}

// What an owner would remember of a raid by this many birds.
fn forecast(birds: Size, is_cold: Bool) -> Tally {
  require birds <= largest_flock

  Tally {
    cost: raid_seconds * guarding.chase_rate(is_cold),
    repelled: driven_out,
    stolen: birds * meal,
  }
}

pub fn would_overwhelm(birds: Size, stock: Size, is_cold: Bool) -> Bool {
  require birds <= largest_flock

  // The owner chases for six seconds and drives out five, while each raider gets three bites.
  spec saved = min(3 * 6 + stock / 24 - 3 * birds, stock)
  claim result == (6 * guarding.chase_rate(is_cold) > saved * bite_energy)

  raid = forecast(birds, is_cold)
  raid.cost > guarding.expected_saving(raid, stock)
}

// The fewest birds that can expect to make the owner of this many bites give up.
pub fn flock_needed(stock: Size, is_cold: Bool) -> Size {
  claim 3 <= result <= 40
  claim result == 40 or would_overwhelm(result, stock, is_cold)
  claim every fewer in 3..result { not would_overwhelm(fewer, stock, is_cold) }

  for birds in smallest_flock..largest_flock {
    if would_overwhelm(birds, stock, is_cold) { return birds }
  }

  largest_flock
}

// What a hungry wanderer can see. `missing` is how many more birds the best flock needs. `nerve` is
// the energy that this bird adds to its hopes of going alone, and is negative if it's timid.
pub data Prospect {
  reserve: Energy,
  nerve: i16,
  reach: Reach,
  is_owner_busy: Bool,
  missing: u8,
  is_cold: Bool,
}

pub type Approach = slip_in | wait_for_flock

// A lone bird gets a whole meal while the owner is after someone else. Otherwise it gets what it
// can before it's noticed, which takes longer in a wide claim.
fn Prospect.gain_alone(self) -> Int {
  snatched = if @is_owner_busy { meal * bite_energy } else { @reach * bite_energy / 12 }
  snatched + @nerve
}

fn Prospect.cost_of_waiting(self) -> Int {
  Int(@missing) * seconds_per_recruit * resting_rate(@is_cold)
}

// A bird in a flock can hope to eat its fill, but burns its reserve while the flock gathers.
pub fn choose(prospect: Prospect) -> Approach {
  // No bird chooses a wait that it expects to starve in.
  spec burned_waiting = Int(prospect.missing) * 2 * resting_rate(prospect.is_cold)
  claim if result == :wait_for_flock { burned_waiting < prospect.reserve }

  // One that can last waits, unless it hopes for more by going alone.
  spec gain_by_waiting = ledger.full_reserve - prospect.reserve - burned_waiting
  claim if burned_waiting < prospect.reserve {
    (result == :slip_in) == (prospect.gain_alone() > gain_by_waiting)
  }

  if prospect.cost_of_waiting() >= prospect.reserve { return :slip_in }
  gain_in_flock = ledger.full_reserve - prospect.reserve - prospect.cost_of_waiting()
  if prospect.gain_alone() > gain_in_flock { :slip_in } else { :wait_for_flock }
}
