// Falling snow, and the gusts and frost of a cold snap.
import gpu
import graphics { RenderPass }
import shading {
  Camera2d, Quad, Vec2, fract, mix, noise, random, saturate, sin, smoothstep, srgb, vec2,
}
import ./light { Light }
import ./shapes
import ../world/calendar { Calendar, tick_seconds, ticks_per_second }

const flake_count = 10_000
const frost = srgb(0xeef7ff)

// In spring, the flakes turn into plum petals.
const petal = srgb(0xffc9d9)

// Flakes fill a rectangle of this size, and one that leaves by an edge comes back at the other.
// It covers the view from any window that's up to five times as wide as it's tall.
const snowfield = Camera2d { top_left: vec2(-220, -40), size: vec2(640, 190) }

// `start` and `rank` run from 0.0 to 1.0. A flake only falls if the snow is heavier than its rank.
pub type Flake { start: Vec2, nearness: F32, rank: F32 }

// `chill` follows the calendar's cold snap smoothly, and `drift` is how far the wind has blown. A
// `whiteout` hides the change from one year to the next.
pub type Weather { pub readonly chill: F32 = 0, drift: Vec2 = Vec2.zero(), whiteout: F32 = 0 }

pub fn Weather.new() -> Weather { Weather {} }

pub fn Weather.only_whiteout(self) -> Weather { Weather { whiteout: @whiteout } }

pub fn scatter_flakes() -> gpu.Buffer<Flake> {
  gpu.Buffer.filled_by(flake_count, k => Flake {
    start: vec2(random(k * 3), random(k * 3 + 1)),
    nearness: 0.5 + random(k * 3 + 2).powi(5) * 1.3,
    rank: F32(k) / flake_count,
  })
}

fn wind(chill: F32) -> Vec2 { vec2(1.5, 6).mix(vec2(58, 26), chill) }

pub fn Weather.follow(edit self, calendar: Calendar) {
  @chill = mix(@chill, if calendar.is_cold() { 1 } else { 0 }, tick_seconds * 0.8)
  @drift += wind(@chill) * tick_seconds
  is_year_ending = calendar.ticks_to_next_winter() < 2 * ticks_per_second
  @whiteout =
    saturate(@whiteout + (if is_year_ending { tick_seconds } else { -tick_seconds }) * 0.55)
}

pub fn Weather.draw(self, edit pass: RenderPass, flakes: gpu.Buffer<Flake>, light: Light) {
  drift = @drift
  heaviness = mix(0.13 + sin(light.time * 0.05) * 0.08, 1, light.chill)
  pass.draw_quads(
    flakes,
    :alpha,
    flake => flake.quad(drift, heaviness, light),
    (pixel, _) => (light.snow(0) * 1.1).mix(petal, light.thaw)
      .with_alpha(smoothstep(0.5, 0.25, (pixel.uv - 0.5).length()) * 0.9),
  )

  if light.chill < 0.01 and @whiteout == 0 { return }
  whiteout = @whiteout
  shape = pass.camera.size / min(pass.camera.size.x, pass.camera.size.y)
  pass.fill_with_alpha(:premultiplied, pixel => {
    var picture = light.snow(0.1).opaque() * gusts(pixel.position_2d() - drift * 1.3, light)
    shapes.paint(edit picture, frost.mix(light.snow(0), 0.5), rime(pixel.uv, shape, light.chill))
    shapes.paint(edit picture, frost, whiteout)
    picture
  })
}

// The wind stretches a flake into a streak.
fn Flake.quad(self, drift: Vec2, heaviness: F32, light: Light) -> Quad {
  blown = (@start + drift * @nearness / snowfield.size).map(fract)
  sway = sin(light.time * (0.6 + @start.y) + @start.x * 90) * 1.3 * @nearness
  at = snowfield.top_left + blown * snowfield.size + vec2(sway, 0)
  radius = @nearness * (0.34 + light.thaw * 0.2) * smoothstep(0, 0.03, heaviness - @rank)
  heading = wind(light.chill).normalize_or_zero() * radius
  Quad {
    center: at,
    across: heading * (1 + light.chill * 2.6),
    down: heading.perpendicular() * (1 - light.chill * 0.35),
  }
}

fn gusts(at: Vec2, light: Light) -> F32 {
  along = at.rotate(wind(1).normalize_or_zero() * vec2(1, -1))
  smoothstep(0.4, 0.95, noise(along * vec2(0.014, 0.08))) * 0.18 * light.chill
}

// Ice creeps in from the window's edges, in needles that cross like those on a pane of glass.
fn rime(uv: Vec2, shape: Vec2, chill: F32) -> F32 {
  inset = (vec2(0.5, 0.5) - (uv - 0.5).abs()) * shape
  depth = shapes.blend(inset.x, inset.y, 0.3)
  if depth > 0.14 { return 0 }

  at = uv * shape
  var needles: F32 = 0
  for turn in 0..3 {
    turned = at.rotate(shading.direction(F32(turn) * 1.047 + 0.3))
    needles = max(needles, noise(turned * vec2(40, 420)) * noise(turned * 14 + F32(turn) * 9))
  }

  thickness = chill * 0.08 - 0.065 - depth
  smoothstep(0.6, 0.7, needles + thickness * 6 + 0.2) * 0.38 * chill
    + smoothstep(-0.08, 0.12, thickness) * 0.4 * chill
}
