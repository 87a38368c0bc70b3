// The lie of the land. x runs right and y runs down, and a thrush is about four units long.
import shading { Vec2, sin, vec2 }
import ./dice { Dice }

pub const width: F32 = 200
pub const height: F32 = 125

// The fields end and the hills begin at about this height.
pub const skyline: F32 = 55

// How large things look at this height in the picture, since the lower ones are nearer.
pub fn nearness(y: F32) -> F32 { (0.62 + y * 0.0046).clamp(0.78, 1.15) }

// The middle of the stream, and half of its width, at this height.
pub fn stream_x(y: F32) -> F32 {
  115 - (y - skyline) * 0.24 + sin(y * 0.2 - 0.6) * (1.5 + (y - skyline) * 0.06)
}

pub fn stream_half_width(y: F32) -> F32 { 0.3 + (y - skyline) * 0.065 }

// Where a tree stands. Its crown is a circle around `crown`.
pub data Plot { name: Text, foot: Vec2, crown: Vec2, radius: F32 }

// They're listed from far to near.
pub const plots: List<Plot> = [
  Plot { name: "the mill tree", foot: vec2(151, 73), crown: vec2(153, 55), radius: 13 },
  Plot { name: "the lane tree", foot: vec2(51, 73), crown: vec2(49, 55), radius: 13 },
  Plot { name: "the shrine tree", foot: vec2(97, 76), crown: vec2(99, 56), radius: 15 },
  Plot { name: "the stream tree", foot: vec2(128, 111), crown: vec2(126, 90), radius: 16 },
  Plot { name: "the crooked tree", foot: vec2(68, 112), crown: vec2(73, 91), radius: 16 },
  Plot { name: "the east tree", foot: vec2(177, 117), crown: vec2(175, 92), radius: 19 },
  Plot { name: "the old tree", foot: vec2(22, 117), crown: vec2(25, 92), radius: 20 },
]

// A farmhouse whose door is at `foot`. `size` is half of its width.
pub data House { foot: Vec2, size: F32 }

// They're listed from far to near.
pub const houses: List<House> = [
  House { foot: vec2(-14, 62), size: 7 },
  House { foot: vec2(6, 59), size: 4.6 },
  House { foot: vec2(197, 60), size: 5 },
  House { foot: vec2(127, 64), size: 7 },
  House { foot: vec2(74, 67), size: 8 },
  House { foot: vec2(216, 66), size: 8 },
  House { foot: vec2(21, 67), size: 9.5 },
  House { foot: vec2(181, 67), size: 9 },
]

// The ridge of the roof is this many of a house's sizes above its foot, and reaches this many to
// each side.
pub const ridge_height: F32 = 1.52
pub const ridge_half_width: F32 = 0.56

// The tops of the telegraph poles, from left to right. Flocks gather on the wire between them.
pub const poles: List<Vec2> = [
  vec2(-90, 34),
  vec2(-30, 31),
  vec2(32, 29),
  vec2(84, 27),
  vec2(137, 28),
  vec2(192, 30),
  vec2(250, 32),
  vec2(310, 34),
]

// A point on a line that sags between two ends, as `along` goes from 0.0 to 1.0.
pub fn sagging(from: Vec2, to: Vec2, along: F32) -> Vec2 {
  from.mix(to, along) + vec2(0, along * (1 - along) * (9 + (to.x - from.x) * 0.15))
}

// The height of the telegraph wire, anywhere over the village.
pub fn wire_y(x: F32) -> F32 {
  next = poles.partition_point(pole => pole.x <= x).clamp(1, poles.size - 1)
  (from, to) = (poles[next - 1], poles[next])
  sagging(from, to, (x - from.x) / (to.x - from.x)).y
}

// Whether a bird could stand on the ground here, clear of the stream, the houses and the trees.
pub fn is_open_snow(at: Vec2) -> Bool {
  3 < at.x < width - 3
    and 70 < at.y < height - 10
    and (at.x - stream_x(at.y)).abs() > stream_half_width(at.y) * 1.5 + 2
    and plots.all(
      plot => (at - plot.crown).length() > plot.radius + 4 and (at - plot.foot).length() > 5
    )
}

// A spot on a roof or in the open snow.
pub fn resting_place(edit dice: Dice) -> Vec2 {
  house = houses[dice.below(houses.size)]
  if dice.one_in(2) and 0 < house.foot.x < width {
    along = dice.between(-0.85, 0.85) * ridge_half_width
    return house.foot + vec2(along, -ridge_height) * house.size
  }

  loop {
    spot = vec2(dice.between(0, width), dice.between(skyline, height))
    if is_open_snow(spot) { return spot }
  }
}

// Birds come and go over the hills, at a place that's out of the picture on either side.
pub fn nearest_gate(at: Vec2) -> Vec2 {
  vec2(if at.x < width / 2 { -75 } else { width + 75 }, -25)
}
