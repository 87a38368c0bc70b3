// A dusky thrush, with its pale eyebrow, chestnut wings and speckled breast. Each part is measured
// from the middle of the body, with x toward the beak and y toward the feet.
import shading {
  Rgb, Rgba, Vec2, abs, direction, floor, fract, sin, smoothstep, srgb, transparent, vec2,
}
import ./light { Light }
import ./shapes { blend, ellipse, paint, taper }

const back = srgb(0x40322e)
const dark = srgb(0x241b1c)
const cream = srgb(0xf6ecd9)
const chestnut = srgb(0x83472b)
const horn = srgb(0xd9a441)

const head = vec2(1.15, -0.42)

// `pitch` tips the head down. `plumpness` is 0.0 for a bird that's neither sleek nor fluffed up.
// Only an owner has a `scarf`, and any other bird's is transparent.
pub data Figure {
  center: Vec2,
  size: F32,
  facing: F32,
  pitch: F32,
  is_flying: Bool,
  wingbeat: F32,
  plumpness: F32,
  tail_flick: F32,
  variety: F32,
  scarf: Rgba,
}

pub fn Figure.color_at(self, place: Vec2, light: Light) -> Rgba {
  scaled = Light { ..light, pixel: light.pixel / @size }
  upright = (place - @center) / @size * vec2(@facing, 1)
  at = upright.rotate(direction(-@pitch))

  // It keeps its head nearly level, however its body is tilted.
  on_head = (at - head).rotate(direction(min(@pitch, 0) * 0.85))
  outline = min(blend(@trunk(at), on_head.length() - 0.6, 0.45), @tail(at))

  // A pale edge sets it off from the branches behind it, and an owner has its color around that.
  var picture = transparent
  paint(edit picture, @scarf.rgb(), smoothstep(1, 0.3, outline) * @scarf.a * 0.8)
  paint(edit picture, light.snow(0), scaled.cover(outline - 0.2) * 0.95)
  if @is_flying {
    paint(
      edit picture,
      light.on_bright(dark.mix(back, 0.5)),
      scaled.cover(@open_wing(at - vec2(0.45, -0.1))),
    )
  } else {
    paint(edit picture, light.on_bright(dark), scaled.cover(legs(upright)))
  }

  beak = taper(on_head, vec2(0.5, 0.03), vec2(1.15, 0.1), 0.16, 0.03)
  paint(
    edit picture,
    light.on_bright(dark.mix(horn, scaled.cover(0.08 - on_head.y))),
    scaled.cover(beak),
  )
  paint(
    edit picture,
    light.on_bright(@feathers(at, on_head, outline, scaled)),
    scaled.cover(outline),
  )
  @paint_near_wing(edit picture, at, scaled)
  paint(
    edit picture,
    light.on_bright(@scarf.rgb()),
    scaled.cover(@knitting(at, light.time)) * @scarf.a,
  )
  picture
}

// The scarf goes around the neck, and its end streams out behind.
fn Figure.knitting(self, at: Vec2, time: F32) -> F32 {
  collar = taper(at, vec2(0.5, -0.78), vec2(1.15, 0.33), 0.27, 0.25)
  behind = max(0.5 - at.x, 0)
  flutter = sin(behind * 3.2 - time * (if @is_flying { 22 } else { 5 })) * behind * 0.14
  loose_end = taper(at + vec2(0, flutter), vec2(0.45, -0.85), vec2(-1.45, -1.45), 0.19, 0.27)
  min(collar, loose_end)
}

fn Figure.trunk(self, at: Vec2) -> F32 { ellipse(at, vec2(1.38, 0.88 + @plumpness)) }

fn Figure.tail(self, at: Vec2) -> F32 {
  (tip, spread) = if @is_flying {
    (vec2(-2.5, -0.05), F32(0.45))
  } else {
    (vec2(-2.6, -0.35 - @tail_flick * 0.7), F32(0.2))
  }

  max(taper(at, vec2(-0.9, -0.1), tip, 0.3, spread), tip.x - at.x - 0.08)
}

fn legs(at: Vec2) -> F32 {
  mirrored = vec2(abs(at.x - 0.05), at.y)
  taper(mirrored, vec2(0.15, 0.5), vec2(0.24, 1.3), 0.07, 0.06)
}

fn Figure.feathers(self, at: Vec2, on_head: Vec2, outline: F32, light: Light) -> Rgb {
  rows = at.x * 2.6
  speck = vec2(fract(rows) - 0.5, fract(at.y * 3 + floor(rows) * 0.5) - 0.5).length()
  breast = cream.mix(dark, smoothstep(0.4, 0.25, speck) * smoothstep(-0.7, 0.4, at.x) * 0.85)
  upper = back.mix(dark, @variety * 0.4 + smoothstep(-1.2, -2.2, at.x) * 0.6)
  var color = upper.mix(breast, light.cover(0.12 - at.y - at.x * 0.25))
  color = color.mix(face(on_head, upper, light), light.cover(on_head.length() - 0.62))
  color.mix(dark, smoothstep(-0.12, 0, outline) * 0.75)
}

fn face(at: Vec2, crown: Rgb, light: Light) -> Rgb {
  throat = light.cover(0.24 - at.y - at.x * 0.2)
  eyebrow = light.cover(taper(at, vec2(0.4, -0.22), vec2(-0.35, -0.22), 0.05, 0.09))
  eye = (at - vec2(0.2, -0.03)).length()
  glint = light.cover((at - vec2(0.23, -0.07)).length() - 0.035) * (1 - light.night)
  crown.mix(cream, max(throat, eyebrow)).mix(dark * 0.3, light.cover(eye - 0.11)).mix(cream, glint)
}

fn Figure.paint_near_wing(self, edit picture: Rgba, at: Vec2, light: Light) {
  (outside, tipward, quills) = if @is_flying {
    span = abs(at.y + 0.25) / max(abs(@wingtip_height()), 0.6)
    (@open_wing(at), span, sin(at.x * 11 + span * 7))
  } else {
    folded = taper(at, vec2(0.15, -0.14), vec2(-1.55, -0.1), 0.5, 0.07)
    (folded, 0.2 - at.x * 0.5, sin(at.y * 22))
  }

  color =
    chestnut.mix(dark, smoothstep(0.45, 1, tipward) * 0.85 + smoothstep(0.4, 1, quills) * 0.15)
  paint(edit picture, light.on_bright(color), light.cover(outside))
}

fn Figure.wingtip_height(self) -> F32 { sin(@wingbeat) * 2.7 - 0.5 }

// Seen from the side, a wing shortens as it passes the level of the body.
fn Figure.open_wing(self, at: Vec2) -> F32 {
  height = @wingtip_height()
  span = (at.y + 0.25) / (max(abs(height), 0.6) * height.sign())
  along = span.clamp(0, 1)
  half_chord = 0.88 * (1.001 - along * along).sqrt() * (1 - along * 0.25)
  max(abs(at.x - 0.05 + along * along * 0.85) - half_chord, abs(span - 0.5) - 0.5)
}
