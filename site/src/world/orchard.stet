// The trees and strings. The fruit that hangs on them is the Ledger's business.
import shading { Vec2, vec2 }
import ./dice { Dice }
import ./tree { Tree }
import ./village
import ../rules/circle { Point }
import ../rules/ledger { FruitId, Ledger }

// The trees are the same in every winter.
const tree_seed = 11

// A place with fruit, around whose `center` a bird may stake a claim.
pub data Site { name: Text, center: Point, fruit: List<FruitId> }

// The first sites are the trees, and the rest are strings. Only claims use this. The code counts
// village.plots instead, so the proofs hold it to seven.
const tree_count = 7
pub spec fn is_tree(site: Int) -> Bool { site < tree_count }

pub type Orchard { pub readonly trees: List<Tree> = [], pub readonly sites: List<Site> = [] }

pub fn Orchard.new(edit ledger: Ledger) -> Orchard {
  var orchard = Orchard {}, dice = Dice(tree_seed)
  for plot in village.plots {
    grown = Tree.new(plot.foot, plot.crown, plot.radius, edit dice)
    orchard.add_site(edit ledger, plot.name, plot.crown, grown.tips)
    orchard.trees.push(grown)
  }

  orchard
}

pub fn Orchard.add_site(edit self, edit ledger: Ledger, name: Str, center: Vec2, stalks: [Vec2]) {
  // The new site lists just the fruit that it added to the ledger, and each of those names it.
  spec number = old @sites.size
  spec first = old ledger.fruit.size
  claim @sites.size == number + 1 and ledger.fruit.size == first + stalks.size
  claim @sites[number].fruit.size == stalks.size
  claim every k, id in @sites[number].fruit {
    Int(id) == first + k and ledger.fruit[id].site == number
  }

  fruit = stalks.map(stalk => ledger.hang(stalk, point_of(stalk), @sites.size))
  @sites.push(Site { name, center: point_of(center), fruit })
}

pub fn point_of(at: Vec2) -> Point {
  Point { x: at.x.round().to_int_clamped(-1000, 1000), y: at.y.round().to_int_clamped(-1000, 1000) }
}

pub fn place_of(point: Point) -> Vec2 { vec2(F32(point.x), F32(point.y)) }
