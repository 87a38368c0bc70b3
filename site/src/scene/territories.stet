// Each claim is a ring that's brushed in its owner's color. It frays as guarding stops paying, and
// blows apart when the owner gives up.
import gpu
import graphics { RenderPass }
import math { tau }
import shading {
  Quad, Rgb, Rgba, Vec2, abs, direction, fract, mix, noise, sin, smoothstep, srgb, vec2,
}
import ./light { Light }
import ../rules/claims { Claim }
import ../rules/ledger { BirdId }
import ../world/calendar { tick_seconds }
import ../world/orchard { place_of }
import ../world/sums
import ../world/world { World }

// Neighboring trees get dyes that are far apart, and none is near the color of the fruit.
const dyes: List<u32> = [0x7656b0, 0x138a8a, 0xc73a5c, 0x4a8c3c, 0x2f5fb3, 0xa83f8e, 0xc29312]
const string_dyes: List<u32> = [0x2591c9, 0xd4629b, 0x7c9a1e, 0x4b3f99, 0x1f7a55]

pub fn dye_of(site: Size) -> u32 { dyes.get(site) else string_dyes[site % string_dyes.size] }

// `strain` is the owner's costs over its saving. `drawn` is how much of the way around the brush
// has come, and `gone` how far the ring has blown apart. All three run from 0.0 to 1.0.
data Ring {
  owner: BirdId,
  center: Vec2,
  radius: F32,
  color: Rgb,
  strain: F32 = 0,
  drawn: F32 = 0,
  gone: F32 = 0,
}

// The rings follow the claims smoothly, and linger after them.
pub type Territories { rings: List<Ring> = [] }

pub fn Territories.new() -> Territories { Territories {} }

pub fn Territories.follow(edit self, world: World) {
  for owner, held in world.claims.held {
    if @rings.any(ring => ring.owner == owner and ring.gone == 0) { continue }
    color = srgb(dye_of(held.staked_site))
    @rings.push(Ring {
      owner,
      center: place_of(held.circle.center),
      radius: F32(held.circle.reach),
      color,
    })
  }

  for edit ring in @rings {
    if ring.claim_in(world) is some(held) {
      ring.fray(world)
      ring.brush_toward(held.circle.reach)
    } else {
      ring.blow_apart(world)
    }
  }

  @rings.retain(ring => ring.gone < 1)
}

// Frays each ring by its owner's sums, with no time passing. One whose owner has just given up is
// left as a tick would leave it, starting to blow apart.
pub fn Territories.fray(edit self, world: World) {
  for edit ring in @rings {
    if ring.gone > 0 { continue }
    if ring.claim_in(world) is none { ring.blow_apart(world) } else { ring.fray(world) }
  }
}

// It's none once the claim has ended, even if its owner has staked another since.
fn Ring.claim_in(self, world: World) -> read Claim? {
  held = try world.claims.held.get(@owner)
  if @gone == 0 and place_of(held.circle.center) == @center { held } else { none }
}

fn Ring.fray(edit self, world: World) {
  (cost, saving) = sums.balance(world, @owner)
  @strain = min(F32(cost) / F32(max(saving, 1)), 1)
}

fn Ring.brush_toward(edit self, reach: Int) {
  @radius = mix(@radius, F32(reach), tick_seconds * 3)
  @drawn = min(@drawn + tick_seconds * 0.9, 1)
}

fn Ring.blow_apart(edit self, world: World) {
  // In winter a claim only ends when its owner gives up. Spring ends sound ones too.
  if not world.calendar.is_spring() { @strain = 1 }
  @gone += tick_seconds * 0.6
  @radius += tick_seconds * 4
}

pub fn Territories.draw(self, edit pass: RenderPass, light: Light) {
  pass.draw_quads(
    gpu.Buffer.of(@rings),
    :alpha,
    ring => Quad.square(ring.center, ring.radius + 4),
    (pixel, ring) => ring.color_at(pixel.position_2d() - ring.center, light),
  )
}

fn Ring.color_at(self, at: Vec2, light: Light) -> Rgba {
  around = fract(at.y.atan2(at.x) / tau + 0.3)
  heading = direction(around * tau)
  tremble = sin(around * tau * 9 + light.time * 14) * @strain * @strain * 0.3
  outside = at.length() - @radius - tremble - (noise(heading * 1.5 + @center) - 0.5) * 0.7

  // The brush lands heavily and lifts as it comes around, and its bristles leave streaks.
  half_width = mix(0.62, 0.2, around) * smoothstep(-0.004, 0.012, around) + @gone * 1.6
  bristles = noise(vec2(outside * 5, around * 26) + @center)
  dryness = around * 0.3 + @gone
  gaps = noise(heading * (@radius * 0.55) + vec2(light.time * 0.5, outside * @gone * 2))
  brushed =
    smoothstep(-0.04, 0.04, gaps - @strain * 0.55) * smoothstep(0, 0.02, @drawn * 1.02 - around)
  ink = light.cover(abs(outside) - half_width) * smoothstep(dryness - 0.12, dryness, bristles)

  wash = light.cover(outside) * (0.07 + smoothstep(-7, 0, outside) * 0.17)
  held = @drawn * (1 - @strain * 0.6) * smoothstep(0.4, 0, @gone)
  dyed = max(ink * brushed * 0.92, wash * held * (1 + light.night * 0.3))

  // At night the snow is about as dark as the dyes, so the stroke has a rim of moonlight.
  rim = light.cover(abs(outside - half_width - 0.2) - 0.2) * smoothstep(0.4, 0, @gone)
  shine = rim * brushed * smoothstep(0, 0.9, light.night)
  alpha = mix(dyed, 1, shine)
  @color.mix(shading.white, shine / max(alpha, 0.001)).with_alpha(alpha)
}
