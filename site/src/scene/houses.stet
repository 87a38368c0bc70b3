// Thatched farmhouses, whose paper windows glow after dark.
import gpu
import graphics { RenderPass }
import shading {
  Quad, Rgba, Vec2, abs, exp, fract, noise, sin, smoothstep, srgb, transparent, vec2,
}
import ./light { Light }
import ./shapes { ellipse, paint, rectangle }
import ../world/village { House, ridge_half_width, ridge_height }

const timber = srgb(0x40302c)
const plaster = srgb(0xcdbda2)
const thatch = srgb(0x7d6140)
const paper = srgb(0xf0dfb6)
const lamplight = srgb(0xffc05c)

const eaves_height: F32 = 0.56

pub fn draw(edit pass: RenderPass, houses: gpu.Buffer<House>, light: Light) {
  pass.draw_quads(
    houses,
    :premultiplied,
    house => Quad.rectangle(house.foot - vec2(0, house.size * 1.5), vec2(3.4, 4.4) * house.size, 0),
    (pixel, house) => color_at(house, pixel.position_2d(), light),
  )
}

// Each part is measured in the house's own sizes, from its foot, with y running up.
fn color_at(house: House, place: Vec2, light: Light) -> Rgba {
  at = (place - house.foot) / house.size * vec2(1, -1)
  scaled = Light { ..light, pixel: light.pixel / house.size, time: light.time + house.foot.x }
  var picture = transparent
  paint_yard(edit picture, at, scaled)
  paint_smoke(edit picture, at, scaled)
  paint_walls(edit picture, at, scaled)
  paint_roof(edit picture, at, scaled)
  picture
}

fn paint_yard(edit picture: Rgba, at: Vec2, light: Light) {
  paint(
    edit picture,
    light.snow(1),
    smoothstep(0.08, -0.12, ellipse(at + vec2(0, 0.05), vec2(1.25, 0.3))) * 0.8 * (1 - light.thaw),
  )
  paint(
    edit picture,
    lamplight,
    smoothstep(1, 0, ((at + vec2(0, 0.1)) / vec2(1.3, 0.5)).length()) * light.night * 0.6,
  )
}

fn paint_smoke(edit picture: Rgba, at: Vec2, light: Light) {
  rise = max(at.y - ridge_height, 0)
  middle = rise * rise * 0.2 + sin(rise * 4 - light.time * 0.9) * rise * 0.08 - 0.25
  wisps = noise(vec2(at.x * 6, rise * 4 - light.time * 0.7))
  plume = exp(-((at.x - middle) / (0.04 + rise * 0.13)).powi(2))
  fade = smoothstep(0, 0.05, rise) * smoothstep(2.1, 0, rise)
  paint(edit picture, light.snow(0.1), plume * fade * (0.35 + wisps * 0.5))
}

fn paint_walls(edit picture: Rgba, at: Vec2, light: Light) {
  drift = 0.02 + noise(vec2(at.x * 3, 1)) * 0.07 - at.y
  wall = light.cover(max(rectangle(at - vec2(0, 0.3), vec2(0.86, 0.32)), drift))
  posts = light.cover((abs(fract(at.x / 0.286 + 0.5) - 0.5) - 0.07) * 0.286)
  boards = light.cover(at.y - 0.2)
  under_eaves = 1 - smoothstep(0.3, eaves_height, at.y) * 0.55
  paint(edit picture, light.on(plaster.mix(timber, max(posts, boards))) * under_eaves, wall)

  window = min(
    rectangle(at - vec2(-0.43, 0.33), vec2(0.12, 0.11)),
    rectangle(at - vec2(0.286, 0.29), vec2(0.26, 0.16)),
  )
  lattice = smoothstep(0.36, 0.46, max(abs(fract(at.x * 11) - 0.5), abs(fract(at.y * 11) - 0.5)))
  glow = light.on(paper).mix(lamplight * 1.15, 0.3 + light.night * 0.7)
  paint(edit picture, glow.mix(timber, lattice * 0.6), light.cover(window))
}

fn paint_roof(edit picture: Rgba, at: Vec2, light: Light) {
  straws = noise(vec2(at.x * 45, at.y * 3))
  paint(
    edit picture,
    light.on(thatch * (0.6 + straws * 0.6 + max(at.y - eaves_height, 0))),
    light.cover(min(roof(at + vec2(0, 0.07)), roof(at)) + 0.025),
  )

  // The snow is a little wider than the thatch, and its lower edge is uneven.
  lip = eaves_height + 0.03 + light.thaw * 1.1 + noise(vec2(at.x * 5, 4)) * 0.08 - at.y
  hip = smoothstep(-0.03, 0.03, at.x - 0.36 - (ridge_height - at.y) * 0.33)
  shadow = max(hip * 0.75, smoothstep(-0.12, 0, lip) * 0.6) + smoothstep(1.3, 0.5, at.y) * 0.12
  snow = max(roof(at), lip)
  outline = smoothstep(-0.035, -0.005, snow) * 0.55
  paint(edit picture, light.snow(min(shadow + outline, 1.1)), light.cover(snow))

  // The ridge is tied down with dark bundles, which show below its cap of snow.
  ridge = rectangle(at - vec2(0, ridge_height - 0.15), vec2(ridge_half_width + 0.03, 0.022))
  ties =
    rectangle(vec2((fract(at.x * 4 + 0.5) - 0.5) / 4, at.y - ridge_height + 0.2), vec2(0.025, 0.06))
  paint(edit picture, light.on(timber), light.cover(min(ridge, max(ties, abs(at.x) - 0.55))) * 0.85)
}

fn roof(at: Vec2) -> F32 {
  side = (abs(at.x) - ridge_half_width - (ridge_height - at.y) * 0.6) * 0.86
  inside = shapes.blend(-side, ridge_height - at.y, 0.14)
  -shapes.blend(inside, at.y - eaves_height, 0.14)
}
