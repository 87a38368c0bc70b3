// An owner's sums: what guarding costs, what it saves, and what to do about the difference.
import ./ledger { bite_energy }

// An intruder that's left in peace eats about this many bites.
pub const meal = 3

// An owner counts on saving one bite in this many just by being seen on guard.
const deterred_share = 24

// The energy that a second of chasing burns.
pub fn chase_rate(is_cold: Bool) -> Size {
  if is_cold { 1500 } else { 780 }
}

// What happened in a claim over some stretch of time. `cost` is the energy that its owner burned in
// chases, `repelled` counts the intruders that it drove out, and `stolen` the bites that they got.
pub data Tally { cost: Size = 0, repelled: Size = 0, stolen: Size = 0 }

pub fn Tally.plus(self, other: Tally) -> Tally {
  claim result.cost == @cost + other.cost and result.stolen == @stolen + other.stolen
  claim result.repelled == @repelled + other.repelled

  Tally {
    cost: @cost + other.cost,
    repelled: @repelled + other.repelled,
    stolen: @stolen + other.stolen,
  }
}

// The value, as energy, of the fruit that an owner expects to save by going on as it has been. It
// saves a meal for each intruder that it drives out and one for the next, and a share of its
// `stock` of bites from those that never try. Whatever is stolen behind its back comes off that.
pub fn expected_saving(recent: Tally, stock: Size) -> Int {
  spec hoped_for = 3 * recent.repelled + 3 + stock / 24 - recent.stolen
  claim result == max(0, min(hoped_for, stock)) * bite_energy

  // No owner counts on fruit that isn't there, and one that's left alone always has some to save.
  claim 0 <= result <= stock * bite_energy
  claim if stock > 0 and recent.stolen == 0 { result >= bite_energy }

  bites = meal * (recent.repelled + 1) + stock / deterred_share - recent.stolen
  bites.clamp(0, stock) * bite_energy
}

// A tie keeps a claim, so long as it has fruit.
pub fn is_worth_keeping(recent: Tally, stock: Size) -> Bool {
  stock > 0 and recent.cost <= expected_saving(recent, stock)
}

// The bites that are inside a claim, those in its outermost ring, and those just beyond it.
pub data Survey { stock: Size, at_edge: Size, beyond: Size }

pub type Verdict = expand | hold | shrink | abandon

// An owner reaches for more fruit while guarding is cheap. It draws its border in when chases eat
// up most of what they save, or when there's nothing out there to guard.
pub fn judge(recent: Tally, survey: Survey) -> Verdict {
  spec is_losing = recent.cost > expected_saving(recent, survey.stock)
  claim (result == :abandon) == (is_losing or survey.stock == 0)

  // An owner never stays to burn more than all of its fruit is worth.
  claim if recent.cost > survey.stock * bite_energy { result == :abandon }

  // One that has had no chases never walks away from fruit.
  claim if recent.cost == 0 and survey.stock > 0 { result != :abandon }

  // One that stays moves its border by the share of the saving that its chases cost.
  spec expected = expected_saving(recent, survey.stock)
  spec is_bare = survey.at_edge == 0 and survey.beyond == 0
  claim if result != :abandon {
    (result == :expand) == (survey.beyond > 0 and 4 * recent.cost <= expected)
      and (result == :shrink) == (2 * recent.cost > expected or is_bare)
  }

  if not is_worth_keeping(recent, survey.stock) { return :abandon }
  saving = expected_saving(recent, survey.stock)
  if recent.cost * 2 > saving { return :shrink }
  if survey.beyond > 0 and recent.cost * 4 <= saving { return :expand }
  if survey.beyond == 0 and survey.at_edge == 0 { return :shrink }
  :hold
}

// Whether it would pay comfortably to clear this crowd off this many bites. The birds have to be
// chased one at a time, and each chase gives all of those that are left time for a bite.
pub fn is_worth_staking(crowd: Size, stock: Size, is_cold: Bool) -> Bool {
  if stock <= meal or crowd > 20 { return false }
  clearing = Tally { cost: crowd * 2 * chase_rate(is_cold), repelled: crowd, stolen: crowd * crowd }
  clearing.cost * 2 <= expected_saving(clearing, stock)
}
