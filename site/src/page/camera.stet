// Which part of the village the window shows.
import shading { Camera2d, vec2 }
import ../world/village

// A narrow window shows more sky rather than a smaller village, up to this height.
const tallest_view: F32 = 170

// `aspect` is the window's width over its height.
pub fn frame(aspect: F32) -> Camera2d {
  height = (village.width / aspect).clamp(village.height, tallest_view)
  size = vec2(height * aspect, height)
  Camera2d { top_left: vec2((village.width - size.x) / 2, (village.height - height) * 0.7), size }
}
