// What holds up each string: a bamboo pole in the snow, or a cord from the telegraph wire.
import gpu
import graphics { RenderPass }
import shading { Vec2, srgb, vec2 }
import ./light { Light }
import ./strokes { Stroke }
import ../world/orchard { place_of }
import ../world/strings { bar_height, fruit_gap, fruit_per_strand, strand_count, strand_gap }
import ../world/village
import ../world/world { World }

const bamboo = srgb(0x8d8a45)
const straw = srgb(0x9c7a45)

pub fn draw(edit pass: RenderPass, world: World, light: Light) {
  parts = strings.still_up(world).flat_map(site => rack(place_of(world.orchard.sites[site].center)))
  strokes.draw(edit pass, gpu.Buffer.of(parts), light)
}

// The height of the snow under a string. For one that hangs in the sky, that's just in front of the
// fields' far edge.
pub fn ground_under(center: Vec2) -> F32 {
  max(center.y + strings.pole_height, village.skyline + 6)
}

fn rack(center: Vec2) -> List<Stroke> {
  top = center - vec2(0, bar_height)
  ground = ground_under(center)
  (left, right) = (top - vec2(strand_gap + 1.6, 0), top + vec2(strand_gap + 1.6, 0))
  pole = Stroke { from: left, to: right, from_radius: 0.27, to_radius: 0.24, color: bamboo, ground }
  cord = Stroke { ..pole, from_radius: 0.08, to_radius: 0.08, color: straw }

  var parts = List<Stroke>()
  for end in [left, right] {
    if center.y < village.skyline - 4 {
      parts.push(Stroke { ..cord, from: end, to: vec2(top.x, village.wire_y(top.x)) })
    } else {
      foot = vec2(top.x + (end.x - top.x).sign() * strings.pole_spread, ground)
      parts.push(Stroke { ..pole, from: foot, to: end - vec2(0, 1) })
    }
  }

  for strand in 0..strand_count {
    from = top + vec2(F32(strand - strand_count / 2) * strand_gap, 0)
    parts.push(Stroke { ..cord, from, to: from + vec2(0, fruit_gap * fruit_per_strand - 0.6) })
  }

  parts + [pole]
}
