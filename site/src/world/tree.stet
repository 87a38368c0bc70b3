// Grows a crooked persimmon tree. Each twig reaches for a spot in the crown from the handiest
// branch, and each branch is as thick as the twigs that it carries.
import shading { Vec2, direction, vec2 }
import ./dice { Dice }

const joint_length: F32 = 2.3
const bough_count = 6

// Two fruit never hang closer than this.
const fruit_spacing: F32 = 2.1

// `parent` is the joint that this one grows from, and `path` is its distance from the root.
pub data Joint { at: Vec2, parent: Size, path: F32, twigs: Size = 0 }

pub fn Joint.thickness(self) -> F32 { 0.035 + F32(@twigs).pow(0.62) * 0.05 }

// The first joint is the root. `tips` are the ends of the twigs that bear fruit.
pub type Tree { pub readonly joints: List<Joint>, pub readonly tips: List<Vec2> = [] }

pub fn Tree.new(foot: Vec2, crown: Vec2, radius: F32, edit dice: Dice) -> Tree {
  var tree = Tree { joints: [Joint { at: foot, parent: 0, path: 0 }] }
  fork = crown + vec2(dice.between(-1.5, 1.5), radius * 0.72)
  tree.extend(0, fork, 0.25, edit dice)
  trunk_top = tree.joints.size - 1

  // The boughs come first, so that the twigs have something to grow from.
  for bough in 0..bough_count {
    angle = -3.45 + (F32(bough * 5 % bough_count) + dice.between(0.2, 0.8)) * 0.63
    tree.reach_for(crown + direction(angle) * vec2(0.95, 0.85) * radius, trunk_top, edit dice)
  }

  for _ in 0..(radius * radius * 0.72).to_int_clamped() {
    spot = crown + dice.within(radius) * vec2(1, 0.88)
    if spot.y > crown.y + radius * 0.55 { continue }
    tree.reach_for(spot, trunk_top, edit dice)
    if tree.tips.all(tip => (tip - spot).length() > fruit_spacing) { tree.tips.push(spot) }
  }

  tree
}

// Counting part of the path from the root makes twigs lean outward and not double back.
fn Tree.reach_for(edit self, spot: Vec2, lowest: Size, edit dice: Dice) {
  var best = lowest, least_effort = F32.infinity()
  for index in lowest..@joints.size {
    effort = (@joints[index].at - spot).length() + @joints[index].path * 0.5
    if effort < least_effort { (best, least_effort) = (index, effort) }
  }

  @extend(best, spot, 0.6, edit dice)
}

// Each joint turns aside by up to `kink` radians.
fn Tree.extend(edit self, from: Size, spot: Vec2, kink: F32, edit dice: Dice) {
  var last = from
  while (spot - @joints[last].at).length() > joint_length * 1.3 {
    heading = (spot - @joints[last].at).normalize_or_zero()
    crooked = heading.rotate(direction(dice.between(-kink, kink)))
    last = @add_joint(last, @joints[last].at + crooked * joint_length)
  }

  var carrier = @add_joint(last, spot)
  loop {
    @joints[carrier].twigs += 1
    if carrier == 0 { return }
    carrier = @joints[carrier].parent
  }
}

fn Tree.add_joint(edit self, parent: Size, at: Vec2) -> Size {
  path = @joints[parent].path + (at - @joints[parent].at).length()
  @joints.push(Joint { at, parent, path })
  @joints.size - 1
}
