// Random numbers in the forms that the village uses. The same seed always gives the same winter.
import math { tau }
import random
import shading { Vec2, direction }

pub type Dice { generator: random.Rng }

// Two dice are equal if they'll give the same numbers, which lets a test compare whole worlds.
pub Dice is Equal {
  fn equals(self, other: Dice) -> Bool { @generator.stand_in() == other.generator.stand_in() }
}

pub fn Dice.new(seed: Int) -> Dice { Dice { generator: random.new(seed) } }

pub fn Dice.below(edit self, limit: Int) -> Int {
  require limit >= 1

  @generator.below(limit)
}

pub fn Dice.one_in(edit self, odds: Int) -> Bool {
  require odds >= 1

  @below(odds) == 0
}

pub fn Dice.between(edit self, low: F32, high: F32) -> F32 {
  low + (high - low) * F32(@generator.float())
}

// A point that's equally likely to be anywhere in a circle of this radius.
pub fn Dice.within(edit self, radius: F32) -> Vec2 {
  direction(@between(0, tau)) * (@between(0, 1).sqrt() * radius)
}
