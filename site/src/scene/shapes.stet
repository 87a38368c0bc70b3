// Distances to simple shapes, each of which is negative inside, and a way to paint them in layers.
import shading { Rgb, Rgba, Vec2, saturate }

// This is only close to the true distance near the edge, which is where it matters.
pub fn ellipse(at: Vec2, radii: Vec2) -> F32 { ((at / radii).length() - 1) * min(radii.x, radii.y) }

pub fn rectangle(at: Vec2, half_size: Vec2) -> F32 {
  outside = at.abs() - half_size
  max(outside.x, outside.y)
}

// A line with round ends, whose radius changes evenly along it.
pub fn taper(at: Vec2, from: Vec2, to: Vec2, from_radius: F32, to_radius: F32) -> F32 {
  along = saturate((at - from).dot(to - from) / max((to - from).length_squared(), 0.0001))
  (at - from.mix(to, along)).length() - from_radius - (to_radius - from_radius) * along
}

// Joins two shapes with a fillet of about this size.
pub fn blend(a: F32, b: F32, size: F32) -> F32 {
  overlap = max(size - (a - b).abs(), 0) / size
  min(a, b) - overlap * overlap * size / 4
}

// Lays a color over a premultiplied picture.
pub fn paint(edit picture: Rgba, color: Rgb, coverage: F32) {
  picture = picture.mix(color.opaque(), coverage)
}
