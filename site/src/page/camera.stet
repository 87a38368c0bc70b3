// Which part of the village the window shows.
import shading { Camera2d, Vec2, vec2 }
import ../world/village

// A narrow window shows more sky rather than a smaller village, up to this height.
const tallest_view: F32 = 170

const closest_zoom: F32 = 4

// `aspect` is the window's width over its height. At a `zoom` of 1.0 it shows all that it can.
pub type Camera {
  aspect: F32 = 1.6,
  pub readonly zoom: F32 = 1,
  center: Vec2 = vec2(village.width, village.height) / 2,
}

pub fn Camera.new() -> Camera { Camera {} }

fn Camera.widest_size(self) -> Vec2 {
  vec2(@aspect, 1) * (village.width / @aspect).clamp(village.height, tallest_view)
}

pub fn Camera.view(self) -> Camera2d {
  size = @widest_size() / @zoom
  Camera2d { top_left: @center - size / 2, size }
}

// `uv` runs from (0, 0) to (1, 1) across the window.
pub fn Camera.place_at(self, uv: Vec2) -> Vec2 { @view().top_left + uv * @view().size }

pub fn Camera.resize(edit self, aspect: F32) {
  @aspect = aspect
  @keep_in_bounds()
}

// Drags the picture by a share of the window, and magnifies it around the point `uv`.
pub fn Camera.drag(edit self, uv: Vec2, by: Vec2, magnification: F32) {
  held = @place_at(uv - by)
  @zoom = (@zoom * magnification).clamp(1, closest_zoom)
  @center += held - @place_at(uv)
  @keep_in_bounds()
}

// Moves this share of the way to having a place in the middle of the window.
pub fn Camera.turn_toward(edit self, place: Vec2, share: F32) {
  @center = @center.mix(place, share)
  @keep_in_bounds()
}

// The view stays inside the widest one, but may move along a village that's wider than that.
fn Camera.keep_in_bounds(edit self) {
  bounds = @widest_size().max(vec2(village.width, village.height))
  middle = vec2(village.width / 2, village.height / 2 - (bounds.y - village.height) * 0.2)
  slack = (bounds - @view().size) / 2
  @center = @center.max(middle - slack).min(middle + slack)
}
