// Each claim is a ring that's brushed in its owner's color. It frays as guarding stops paying, and
// blows apart when the owner gives up.
import gpu
import graphics { RenderPass }
import math { tau }
import shading {
  Quad, Rgb, Rgba, Vec2, abs, direction, fract, mix, noise, sin, smoothstep, srgb, vec2,
}
import ./light { Light }
import ../rules/ledger { BirdId }
import ../world/calendar { tick_seconds }
import ../world/orchard { place_of }
import ../world/owners
import ../world/world { World }

// Neighboring trees get dyes that are far apart, and none is near the color of the fruit.
const dyes: List<u32> = [0x7656b0, 0x138a8a, 0xc73a5c, 0x4a8c3c, 0x2f5fb3, 0xa83f8e, 0xc29312]
const string_dyes: List<u32> = [0x2591c9, 0xd4629b, 0x7c9a1e, 0x4b3f99, 0x1f7a55]

pub fn dye_of(site: Size) -> u32 { dyes.get(site) else string_dyes[site % string_dyes.size] }

// `strain` is the owner's costs over its saving. `drawn` is how much of the way around the brush
// has come, and `gone` how far the ring has blown apart. All three run from 0.0 to 1.0.
data Ring {
  owner: BirdId,
  center: Vec2,
  radius: F32,
  color: Rgb,
  strain: F32 = 0,
  drawn: F32 = 0,
  gone: F32 = 0,
}

// The rings follow the claims smoothly, and linger after them.
pub type Territories { rings: List<Ring> = [] }

pub fn Territories.new() -> Territories { Territories {} }

pub fn Territories.follow(edit self, world: World, seconds: F32) {
  for owner, held in world.claims.held {
    if @rings.any(ring => ring.owner == owner and ring.gone == 0) { continue }
    color = srgb(dye_of(held.site))
    @rings.push(Ring {
      owner,
      center: place_of(held.circle.center),
      radius: F32(held.circle.reach),
      color,
    })
  }

  for edit ring in @rings { ring.follow(world, seconds) }
  @rings.retain(ring => ring.gone < 1)
}

// Frays each ring by its owner's sums, with no time passing. One whose owner has just given up is
// left as a tick would leave it, starting to blow apart.
pub fn Territories.catch_up(edit self, world: World) {
  for edit ring in @rings {
    if ring.gone > 0 { continue }
    ring.follow(world, if world.claims.held.has(ring.owner) { 0 } else { tick_seconds })
  }
}

fn Ring.follow(edit self, world: World, seconds: F32) {
  if @gone == 0
      and world.claims.held.get(@owner) is some(held)
      and place_of(held.circle.center) == @center {
    (cost, saving) = owners.balance(world, @owner)
    @strain = min(F32(cost) / F32(max(saving, 1)), 1)
    @radius = mix(@radius, F32(held.circle.reach), min(seconds * 3, 1))
    @drawn = min(@drawn + seconds * 0.9, 1)
  } else {
    // In winter a claim only ends when its owner gives up. Spring ends sound ones too.
    if not world.calendar.is_spring() { @strain = 1 }
    @gone += seconds * 0.6
    @radius += seconds * 4
  }
}

pub fn Territories.draw(self, edit pass: RenderPass, light: Light) {
  pass.draw_quads(
    gpu.Buffer.of(@rings),
    :alpha,
    ring => Quad.square(ring.center, ring.radius + 4),
    (pixel, ring) => ring.color_at(pixel.position_2d() - ring.center, light),
  )
}

fn Ring.color_at(self, at: Vec2, light: Light) -> Rgba {
  around = fract(at.y.atan2(at.x) / tau + 0.3)
  heading = direction(around * tau)
  tremble = sin(around * tau * 9 + light.time * 14) * @strain * @strain * 0.3
  outside = at.length() - @radius - tremble - (noise(heading * 1.5 + @center) - 0.5) * 0.7

  // The brush lands heavily and lifts as it comes around, and its bristles leave streaks.
  half_width = mix(0.62, 0.2, around) * smoothstep(-0.004, 0.012, around) + @gone * 1.6
  bristles = noise(vec2(outside * 5, around * 26) + @center)
  dryness = around * 0.3 + @gone
  gaps = noise(heading * (@radius * 0.55) + vec2(light.time * 0.5, outside * @gone * 2))
  brushed =
    smoothstep(-0.04, 0.04, gaps - @strain * 0.55) * smoothstep(0, 0.02, @drawn * 1.02 - around)
  ink = light.cover(abs(outside) - half_width) * smoothstep(dryness - 0.12, dryness, bristles)

  wash = light.cover(outside) * (0.07 + smoothstep(-7, 0, outside) * 0.17)
  held = @drawn * (1 - @strain * 0.6) * smoothstep(0.4, 0, @gone)
  dyed = max(ink * brushed * 0.92, wash * held * (1 + light.night * 0.3))

  // At night the snow is about as dark as the dyes, so the stroke has a rim of moonlight.
  rim = light.cover(abs(outside - half_width - 0.2) - 0.2) * smoothstep(0.4, 0, @gone)
  shine = rim * brushed * smoothstep(0, 0.9, light.night)
  alpha = mix(dyed, 1, shine)
  @color.mix(shading.white, shine / max(alpha, 0.001)).with_alpha(alpha)
}
