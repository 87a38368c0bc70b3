// The lie of the land. x runs right and y runs down, and a thrush is about four units long.
import shading { sin }

pub const width: F32 = 200
pub const height: F32 = 125

// The fields end and the hills begin at about this height.
pub const skyline: F32 = 55

// How large things look at this height in the picture, since the lower ones are nearer.
pub fn nearness(y: F32) -> F32 { (0.62 + y * 0.0046).clamp(0.78, 1.15) }

// The middle of the stream, and half of its width, at this height.
pub fn stream_x(y: F32) -> F32 {
  115 - (y - skyline) * 0.24 + sin(y * 0.2 - 0.6) * (1.5 + (y - skyline) * 0.06)
}

pub fn stream_half_width(y: F32) -> F32 { 0.3 + (y - skyline) * 0.065 }
