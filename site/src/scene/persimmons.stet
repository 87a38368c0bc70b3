// The fruit. Each bite that's been eaten shows as a notch, until only the calyx is left.
import gpu
import graphics { RenderPass }
import shading { Quad, Rgba, Vec2, direction, random, sin, smoothstep, srgb, transparent, vec2 }
import ./light { Light }
import ./shapes { ellipse, paint }
import ../rules/ledger { bites_per_fruit }
import ../world/village
import ../world/world { World }

const ripe = srgb(0xf2590d)
const pale = srgb(0xfb8a17)
const shadow = srgb(0xb8300f)
const flesh = srgb(0xffc15a)
const calyx = srgb(0x453a22)

// The middle of a fruit is this many of its radii below its stalk.
const drop: F32 = 1.05

// `variety` runs from 0.0 to 1.0, and makes each look a little different.
data Persimmon { stalk: Vec2, radius: F32, bites_gone: F32, variety: F32 }

pub fn draw(edit pass: RenderPass, world: World, light: Light) {
  var persimmons = List<Persimmon>()
  for index, fruit in world.ledger.fruit {
    if not world.is_standing(fruit.site) { continue }
    persimmons.push(Persimmon {
      stalk: fruit.stalk,
      radius: village.nearness(fruit.stalk.y) * (0.8 + random(index) * 0.16),
      bites_gone: F32(bites_per_fruit - fruit.bites),
      variety: random(index + 5000),
    })
  }

  pass.draw_quads(
    gpu.Buffer.of(persimmons),
    :premultiplied,
    fruit => Quad.square(fruit.stalk + vec2(0, drop * fruit.radius), fruit.radius * 1.6),
    (pixel, fruit) => fruit.color_at(pixel.position_2d(), light),
  )
}

fn Persimmon.color_at(self, place: Vec2, light: Light) -> Rgba {
  swing = direction(sin(light.time * (1.3 + @variety) + @variety * 40) * 0.07)
  at = (place - @stalk).rotate(swing) / @radius - vec2(0, drop)
  body = ellipse(at, vec2(1 - at.y * 0.08, 0.88))
  notches = @distance_to_notches(at)
  is_finished = @bites_gone >= F32(bites_per_fruit)

  var picture = transparent
  if not is_finished {
    roundness = (at - vec2(-0.3, -0.3)).length()
    skin = ripe.mix(pale, @variety * 0.8).mix(shadow, smoothstep(0.75, 1.55, roundness))
    color =
      skin.mix(flesh, max(smoothstep(0.34, 0.05, roundness) * 0.6, smoothstep(0.24, 0.14, notches)))
    paint(edit picture, light.on_bright(color), light.cover(max(body, -notches) * @radius))
  }

  leaves =
    min(ellipse(at + vec2(0, 0.8), vec2(0.5, 0.17)), ellipse(at + vec2(0, 0.85), vec2(0.13, 0.3)))
  paint(edit picture, light.on(calyx), light.cover(leaves * @radius))
  if @bites_gone == 0 and @variety > 0.55 + light.thaw {
    cap = max(ellipse(at + vec2(0, 0.9), vec2(0.6, 0.42)), at.y + 0.85)
    paint(edit picture, light.snow(0), light.cover(cap * @radius))
  }

  picture
}

// The notches work their way around from one side.
fn Persimmon.distance_to_notches(self, at: Vec2) -> F32 {
  mirrored = vec2(if @variety > 0.5 { at.x } else { -at.x }, at.y)
  var nearest: F32 = 9
  for bite in 0..bites_per_fruit - 1 {
    if F32(bite) < @bites_gone {
      center = direction(F32(bite) * 0.58 - 0.2) * (1.02 - F32(bite) * 0.085)
      nearest = min(nearest, (mirrored - center).length() - 0.48)
    }
  }

  nearest
}
