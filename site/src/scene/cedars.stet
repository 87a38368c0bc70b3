// The snow-laden cedars that shelter the houses.
import gpu
import graphics { RenderPass }
import shading { Quad, Rgba, Vec2, abs, noise, random, smoothstep, srgb, transparent, vec2 }
import ./light { Light }
import ./shapes { paint, rectangle }
import ../world/village

const needles = srgb(0x24444a)
const trunk = srgb(0x3a2e2e)
const tier_count = 6

pub data Cedar { foot: Vec2, height: F32 }

// A few stand behind each house, and they're listed from far to near.
pub fn plant() -> List<Cedar> {
  var cedars = List<Cedar>()
  for index, house in village.houses {
    for k in 0..3 {
      seed = index * 20 + k * 3
      across = (F32(k) - 1 + (random(seed) - 0.5) * 0.5) * house.size * 0.95
      foot = house.foot + vec2(across, -1.5 - random(seed + 1) * 2.5)
      cedars.push(Cedar { foot, height: house.size * (1.15 + random(seed + 2) * 0.8) })
    }
  }

  cedars.sorted_by(cedar => cedar.foot.y)
}

pub fn draw(edit pass: RenderPass, cedars: gpu.Buffer<Cedar>, light: Light) {
  pass.draw_quads(
    cedars,
    :premultiplied,
    cedar => Quad.rectangle(
      cedar.foot - vec2(0, cedar.height / 2),
      vec2(0.6, 1.1) * cedar.height,
      0,
    ),
    (pixel, cedar) => cedar.color_at(pixel.position_2d(), light),
  )
}

fn Cedar.color_at(self, place: Vec2, light: Light) -> Rgba {
  at = (place - @foot) / @height * vec2(1, -1)
  ragged = noise(place * vec2(1.5, 0.6)) - 0.5
  green = light.on(needles).mix(light.palette.shaded, 0.08)
  var picture = transparent
  paint(
    edit picture,
    light.on(trunk),
    light.cover(rectangle(at - vec2(0, 0.1), vec2(0.016, 0.1)) * @height),
  )
  for tier in 0..tier_count {
    (bottom, half_width) = (0.1 + F32(tier) * 0.135, 0.235 - F32(tier) * 0.033)
    up = at.y - bottom + ragged * 0.05 + at.x * at.x * 0.6
    outside = max(abs(at.x) - half_width * (1 - up / 0.25), -up) * @height
    snow = light.cover((0.062 + light.thaw * 0.3 - up + ragged * 0.05) * @height)
    paint(
      edit picture,
      (green * (1 + up * light.thaw * 12)).mix(
        light.snow(0.25 + smoothstep(-0.05, 0.1, at.x) * 0.6),
        snow,
      ),
      light.cover(outside),
    )
  }

  picture
}
