// What happened in the village that a viewer might want to be shown or told.
import ../rules/ledger { BirdId, FruitId }

// An owner either `gave_up`, with the cost and the saving that it compared, or found its claim
// `stripped` of fruit. A flock that comes down on a claim has `raided` it if any of its birds found
// a free fruit there, and otherwise was `crowded_out`.
pub type Event =
  | staked(bird: BirdId, site: Size)
  | gave_up(bird: BirdId, site: Size, cost: Int, saving: Int)
  | stripped(bird: BirdId, site: Size)
  | raided(owner: BirdId, site: Size, birds: Size)
  | crowded_out(owner: BirdId, site: Size, birds: Size)
  | bit(fruit: FruitId)
  | frightened(bird: BirdId)
