// Poses each bird for what it's doing, and draws it.
import gpu
import graphics { RenderPass }
import shading { Quad, Rgba, cos, fract, random, sin, smoothstep, srgb, transparent, vec2, white }
import ./light { Light }
import ./plumage { Figure }
import ./territories
import ../rules/ledger { BirdId }
import ../world/bird { Bird }
import ../world/feeding
import ../world/village
import ../world/world { World }

// The middle of a bird's body is this far above its feet.
pub const leg_height: F32 = 1.3

const marker_color = srgb(0x16204a)

pub fn draw(edit pass: RenderPass, world: World, light: Light) {
  var figures = List<Figure>()
  for id, bird in world.birds {
    if bird.is_here() {
      figures.push(pose(bird, scarf_of(world, id), random(id), light))
    }
  }

  // Those in the air pass in front of those that are perched.
  figures.sort_by(figure => figure.is_flying)
  pass.draw_quads(
    gpu.Buffer.of(figures),
    :premultiplied,
    figure => Quad.square(figure.center, figure.size * 3.9),
    (pixel, figure) => figure.color_at(pixel.position_2d(), light),
  )
}

// A small arrow bobs over the bird that's being watched.
pub fn draw_marker(edit pass: RenderPass, bird: Bird, light: Light) {
  tip = bird.body.at - vec2(0, 4.4 + sin(light.time * 5) * 0.3)
  pass.draw_quads(
    gpu.Buffer.of([tip]),
    :alpha,
    at => Quad.square(at, 3.5),
    (pixel, at) => {
      from_tip = pixel.position_2d() - at
      outside = max(from_tip.x.abs() * 0.85 + from_tip.y * 0.53, -from_tip.y - 2)
      white.mix(marker_color, light.cover(outside)).with_alpha(light.cover(outside - 0.3))
    },
  )
}

fn scarf_of(world: World, id: BirdId) -> Rgba {
  site = world.staked_site_of(id) else return transparent
  srgb(territories.dye_of(site)).opaque()
}

fn pose(bird: Bird, scarf: Rgba, variety: F32, light: Light) -> Figure {
  body = bird.body
  size = village.nearness(body.at.y) * (1 + variety * 0.1 + scarf.a * 0.2)
  Figure {
    center: body.at - vec2(0, leg_height * size),
    size,
    facing: body.facing,
    pitch: pitch(bird, variety, light),
    is_flying: not body.is_perched(),
    wingbeat: body.wingbeat,
    plumpness: if body.is_perched() { max(light.night * 0.2, light.chill * 0.3) } else { -0.14 },
    tail_flick: smoothstep(0.93, 1, sin(light.time * (1.1 + variety) + variety * 50)),
    variety,
    scarf,
  }
}

// How far its head is tipped down, in radians.
fn pitch(bird: Bird, variety: F32, light: Light) -> F32 {
  body = bird.body
  if not body.is_perched() {
    // It rears up as it slows down to land.
    climb = body.velocity.y.atan2(body.velocity.x.abs() + 8) * 0.8
    return climb - smoothstep(16, 4, body.velocity.length()) * 0.6
  }

  if bird.doing is :feeding(_) {
    // The last of three pecks is the one that takes the bite.
    pecks = F32(body.perched_ticks) * 3 / F32(feeding.ticks_per_bite)
    return 0.05 + fract(pecks).powi(2) * 0.6
  }

  -0.5 + cos(light.time * 0.8 + variety * 30) * 0.08 + light.night * 0.25
}
