// The lie of the land. x runs right and y runs down, and a thrush is about four units long.
import shading { Vec2, sin, vec2 }

pub const width: F32 = 200
pub const height: F32 = 125

// The fields end and the hills begin at about this height.
pub const skyline: F32 = 55

// How large things look at this height in the picture, since the lower ones are nearer.
pub fn nearness(y: F32) -> F32 { (0.62 + y * 0.0046).clamp(0.78, 1.15) }

// The middle of the stream, and half of its width, at this height.
pub fn stream_x(y: F32) -> F32 {
  115 - (y - skyline) * 0.24 + sin(y * 0.2 - 0.6) * (1.5 + (y - skyline) * 0.06)
}

pub fn stream_half_width(y: F32) -> F32 { 0.3 + (y - skyline) * 0.065 }

// Where a tree stands. Its crown is a circle around `crown`.
pub data Plot { name: Text, foot: Vec2, crown: Vec2, radius: F32 }

// They're listed from far to near.
pub const plots: List<Plot> = [
  Plot { name: "the mill tree", foot: vec2(151, 73), crown: vec2(153, 55), radius: 13 },
  Plot { name: "the lane tree", foot: vec2(51, 73), crown: vec2(49, 55), radius: 13 },
  Plot { name: "the shrine tree", foot: vec2(97, 76), crown: vec2(99, 56), radius: 15 },
  Plot { name: "the stream tree", foot: vec2(128, 111), crown: vec2(126, 90), radius: 16 },
  Plot { name: "the crooked tree", foot: vec2(68, 112), crown: vec2(73, 91), radius: 16 },
  Plot { name: "the east tree", foot: vec2(177, 117), crown: vec2(175, 92), radius: 19 },
  Plot { name: "the old tree", foot: vec2(22, 117), crown: vec2(25, 92), radius: 20 },
]
