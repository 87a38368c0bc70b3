// Every bite of fruit in the village, and the energy that each thrush has in reserve. Other
// modules can change a Ledger only through these methods, so its claims hold whatever they do.
import shading { Vec2 }
import ./circle { Point }

pub const bites_per_fruit = 8
pub const bite_energy = 1000

// A thrush can hold ten bites' worth.
pub const full_reserve = 10 * bite_energy

// This counts the birds that are away in the hills as well as those in the village.
pub const bird_count = 96

pub type BirdId = Int where 0 <= it < bird_count
pub type Bites = Int where 0 <= it <= bites_per_fruit
pub type Energy = Int where 0 <= it <= full_reserve

// A fruit hangs just below `stalk`, at one of the orchard's sites. `point` is the place by which it
// counts as in a claim or not. The bites that are left are kept with the place, so that the fruit
// that a bird sits at can only be the one that it eats.
pub data Fruit { stalk: Vec2, point: Point, site: Size, bites: Bites }

pub type FruitId = index of Ledger.fruit

// `taken` counts the bites that were left on strings when they were taken down. `brought` is the
// energy that birds have carried in from outside the village.
pub type Ledger {
  pub readonly fruit: List<Fruit>,
  pub readonly reserves: List<Energy>,
  pub readonly eaten: Int,
  pub readonly taken: Int = 0,
  pub readonly brought: Int,
  pub readonly burned: Int,
} where reserves.size == bird_count
  // Every bite that was ever hung is still there, or has been eaten or taken away once.
  claim @fruit.sum(fruit => fruit.bites) + @eaten + @taken == @fruit.size * bites_per_fruit
  claim every method except [take_away] { @taken == old @taken }
  // No bite feeds two birds, and no energy comes from nowhere.
  claim @reserves.sum() + @burned == @brought + @eaten * bite_energy
  // A fruit keeps its number and its place, and a bite that's gone never comes back.
  claim every method {
    @fruit.size >= old @fruit.size and every number, was in old @fruit {
      @fruit[number].bites <= was.bites
        and identical(was, Fruit { ..@fruit[number], bites: was.bites })
    }
  }

pub fn Ledger.new() -> Ledger {
  Ledger { fruit: [], reserves: List.filled(bird_count, 0), eaten: 0, brought: 0, burned: 0 }
}

pub fn Ledger.bites_left(self) -> Int { @fruit.sum(fruit => fruit.bites) }

// Adds a whole fruit.
pub fn Ledger.hang(edit self, stalk: Vec2, point: Point, site: Size) -> FruitId {
  claim Int(result) == old @fruit.size and @fruit.size == old @fruit.size + 1
  claim identical(@fruit[result], Fruit { stalk, point, site, bites: 8 })
  claim every number, was in old @fruit { @fruit[number].bites == was.bites }
  claim @reserves == old @reserves

  @fruit.push(Fruit { stalk, point, site, bites: bites_per_fruit })
  FruitId(@fruit.size - 1)
}

// Removes all that's left of the fruit at a site. No bird gets any of it.
pub fn Ledger.take_away(edit self, site: Size) {
  claim @fruit.size == old @fruit.size
  claim every number, was in old @fruit {
    @fruit[number].bites == (if was.site == site { 0 } else { was.bites })
  }

  claim @reserves == old @reserves and @eaten == old @eaten

  for edit fruit in @fruit {
    if fruit.site == site { (@taken, fruit.bites) = (@taken + fruit.bites, 0) }
  }
}

pub fn Ledger.has_room(self, bird: BirdId) -> Bool { @reserves[bird] + bite_energy <= full_reserve }

// Moves one bite from a fruit to a bird, unless the fruit is finished or the bird is full.
pub fn Ledger.bite(edit self, bird: BirdId, fruit: FruitId) -> Bool {
  require Int(fruit) < @fruit.size
  claim result
    == (old @fruit[fruit].bites > 0 and old @reserves[bird] + bite_energy <= full_reserve)
  claim if not result { identical(self, old self) }
  claim if result { @fruit[fruit].bites == old @fruit[fruit].bites - 1 }
  claim if result { @reserves[bird] == old @reserves[bird] + bite_energy }
  claim @fruit.size == old @fruit.size
  claim every other, was in old @fruit { other == Int(fruit) or @fruit[other].bites == was.bites }
  claim every other, reserve in old @reserves { other == bird or @reserves[other] == reserve }

  if @fruit[fruit].bites == 0 or not @has_room(bird) { return false }
  @fruit[fruit].bites -= 1
  @eaten += 1
  @reserves[bird] += bite_energy
  true
}

// Spends this much of a bird's reserve, or all that it has, and returns what was spent.
pub fn Ledger.burn(edit self, bird: BirdId, wanted: Energy) -> Energy {
  claim result == min(wanted, old @reserves[bird])
  claim @reserves[bird] == old @reserves[bird] - result and identical(@fruit, old @fruit)
  claim every other, reserve in old @reserves { other == bird or @reserves[other] == reserve }

  spent = min(wanted, @reserves[bird])
  @reserves[bird] -= spent
  @burned += spent
  spent
}

// A bird flies in from the hills, where it has fed until it has at least this much.
pub fn Ledger.arrive(edit self, bird: BirdId, reserve: Energy) {
  claim @reserves[bird] == max(reserve, old @reserves[bird]) and identical(@fruit, old @fruit)
  claim every other, held in old @reserves { other == bird or @reserves[other] == held }

  gained = max(reserve - @reserves[bird], 0)
  @reserves[bird] += gained
  @brought += gained
}
