// The terraced fields under their snow, and the stream that runs down through them.
import shading { Rgb, Vec2, abs, floor, fract, noise, sin, smoothstep, srgb, vec2 }
import ./light { Light }
import ../world/village { skyline }

const water = srgb(0x2d5a86)
const straw = srgb(0x9a7b4f)
const grass = srgb(0xa9c775)
const hedge = srgb(0x5b9160)
const rape_flowers = srgb(0xf5e060)

// The height at which the fields meet the hills.
pub fn far_edge(x: F32) -> F32 { skyline + 1 + sin(x * 0.045 + 2) * 1.2 + sin(x * 0.11) * 0.5 }

pub fn color_at(at: Vec2, light: Light) -> Rgb { with_stream(terraces(at, light), at, light) }

// `level` counts terraces from the far edge. They look wider as they come nearer.
fn terraces(at: Vec2, light: Light) -> Rgb {
  depth = max(at.y - skyline, 0)
  contour = noise(vec2(at.x * 0.018 + 4, at.y * 0.05)) * 1.7 + noise(at * 0.2) * 0.05
  level = (depth + 2).sqrt() * 1.15 + contour

  // Each terrace begins with the shadowed bank of the one above.
  down = fract(level)
  bank = smoothstep(0, 0.025, down) * smoothstep(0.5, 0, down)
  bank_height = smoothstep(0.15, 0.7, noise(vec2(at.x * 0.03, floor(level) * 7)))
  drifts = noise(vec2(at.x * 0.05, at.y * 0.22))
  snow = light.snow(
    bank * (0.2 + bank_height * 0.65) + drifts * 0.2 + 0.1 + smoothstep(85, 150, at.y) * 0.3
  )
  wintry = snow.mix(light.on(straw), stubble(at, level) * 0.55)
  if light.thaw == 0 { return wintry }
  meadow(at, level, bank, light).mix(wintry, light.snow_left(at))
}

// Some of the terraces are sown with rape, which flowers yellow.
fn meadow(at: Vec2, level: F32, bank: F32, light: Light) -> Rgb {
  crop = noise(vec2(at.x * 0.02, floor(level) * 5))
  flowers = smoothstep(0.45, 0.75, crop) * smoothstep(0.35, 0.65, noise(at * vec2(1.7, 2.9)))
  light.on(grass.mix(rape_flowers, flowers * 0.85).mix(hedge, bank * 0.7 + noise(at * 0.1) * 0.15))
}

// Rows of cut rice stalks show through where the snow lies thin.
fn stubble(at: Vec2, level: F32) -> F32 {
  thinness = smoothstep(0.55, 0.8, noise(vec2(at.x * 0.035 + 9, floor(level) * 3.3)))
  row = level * 7
  across = at.x / village.nearness(at.y) * 0.7 + floor(row) * 0.37
  stalk =
    smoothstep(0.13, 0.05, abs(fract(across) - 0.5)) * smoothstep(0.3, 0.15, abs(fract(row) - 0.5))
  stalk * thinness * smoothstep(0.35, 0.5, fract(level)) * smoothstep(0.3, 0.5, noise(at * 1.3))
}

fn with_stream(snow: Rgb, at: Vec2, light: Light) -> Rgb {
  half_width = village.stream_half_width(at.y)
  if abs(at.x - village.stream_x(at.y)) > half_width * 2 + 6 { return snow }

  outside = outside_stream(at)
  ripples = noise(vec2(at.x * 0.45, at.y * 2.6 - light.time * 1.6))
  reflected = smoothstep(105, skyline, at.y) * 0.6 + smoothstep(0.68, 0.74, ripples) * 0.3
  ice = smoothstep(0, 0.1, light.chill * 0.85 + outside / half_width - 0.1)
  surface = light.on(water).mix(light.snow(0.8), max(reflected, ice * 0.8))

  // The far bank hangs over the water, and shows its shadowed side.
  overhang = light.cover(-outside_stream(at - vec2(0.15, 0.3) * half_width))
  snow.mix(
    surface.mix(light.snow(1).mix(light.on(hedge), light.thaw), overhang),
    light.cover(outside),
  )
}

fn outside_stream(at: Vec2) -> F32 {
  half_width = village.stream_half_width(at.y) * (0.7 + noise(vec2(at.x * 0.2, at.y * 0.55)) * 0.7)
  abs(at.x - village.stream_x(at.y)) - half_width
}
