// Where the fruit hangs. How much of each is left is the Ledger's business.
import shading { Vec2, vec2 }
import ./dice { Dice }
import ./tree { Tree }
import ./village
import ../rules/circle { Point }
import ../rules/ledger { Ledger }

// The trees are the same in every winter.
const tree_seed = 11

// A place with fruit, around whose `center` a bird may stake a claim.
pub data Site { name: Text, center: Point, first_fruit: Size, fruit_count: Size }

// A fruit hangs just below `stalk`. `point` is the place by which it counts as in a claim or not.
pub data Fruit { stalk: Vec2, point: Point, site: Size }

// `fruit` is numbered as in the Ledger.
pub type Orchard {
  pub readonly trees: List<Tree> = [],
  pub readonly sites: List<Site> = [],
  pub readonly fruit: List<Fruit> = [],
}

pub fn Orchard.new(edit ledger: Ledger) -> Orchard {
  var orchard = Orchard {}, dice = Dice(tree_seed)
  for plot in village.plots {
    grown = Tree.new(plot.foot, plot.crown, plot.radius, edit dice)
    orchard.add_site(edit ledger, plot.name, plot.crown, grown.tips)
    orchard.trees.push(grown)
  }

  orchard
}

pub fn Orchard.add_site(edit self, edit ledger: Ledger, name: Str, center: Vec2, stalks: [Vec2]) {
  site = Site { name, center: point_of(center), first_fruit: @fruit.size, fruit_count: stalks.size }
  for stalk in stalks {
    _ = ledger.hang()
    @fruit.push(Fruit { stalk, point: point_of(stalk), site: @sites.size })
  }

  @sites.push(site)
}

// The site that a claim with this center was staked on.
pub fn Orchard.site_at(self, center: Point) -> Size {
  @sites.find_last_where(site => site.center == center) else panic("claims are centered on sites")
}

pub fn point_of(at: Vec2) -> Point {
  Point { x: at.x.round().to_int_clamped(-1000, 1000), y: at.y.round().to_int_clamped(-1000, 1000) }
}

pub fn place_of(point: Point) -> Vec2 { vec2(F32(point.x), F32(point.y)) }
