// Everything that's long and thin, such as a branch, with the snow that lies along it.
import gpu
import graphics { RenderPass }
import shading { Quad, Rgb, Rgba, Vec2, noise, smoothstep, srgb, vec2 }
import ./light { Light }
import ./shapes
import ../world/tree { Tree }

const bark = srgb(0x33282b)

// `ground` is the height of the snow that it stands in or over.
pub data Stroke { from: Vec2, to: Vec2, from_radius: F32, to_radius: F32, color: Rgb, ground: F32 }

pub fn of_tree(tree: Tree) -> List<Stroke> {
  tree.joints[1..].map(joint => {
    parent = tree.joints[joint.parent]

    // A twig that leaves a bough starts thin, and the trunk flares where it meets the ground.
    flare: F32 = if joint.parent == 0 { 1.4 } else { 1 }
    Stroke {
      from: parent.at,
      to: joint.at,
      from_radius: min(parent.thickness(), joint.thickness() * 1.35) * flare,
      to_radius: joint.thickness(),
      color: bark,
      ground: tree.joints[0].at.y,
    }
  })
}

pub fn draw_shadows(edit pass: RenderPass, strokes: gpu.Buffer<Stroke>, light: Light) {
  pass.draw_quads(
    strokes,
    :alpha,
    stroke => stroke.shadow(light).quad(light),
    (pixel, stroke) => {
      at = pixel.position_2d()
      coverage = light.cover(stroke.shadow(light).distance_to(at))
      light.snow(0.9).with_alpha(coverage * smoothstep(16, -6, at.y - stroke.ground) * 0.75)
    },
  )
}

// All the snow goes down before any wood, so that it never cuts across a branch.
pub fn draw(edit pass: RenderPass, strokes: gpu.Buffer<Stroke>, light: Light) {
  pass.draw_quads(
    strokes,
    :alpha,
    stroke => stroke.quad(light),
    (pixel, stroke) => stroke.snow_at(pixel.position_2d(), light),
  )
  pass.draw_quads(
    strokes,
    :alpha,
    stroke => stroke.quad(light),
    (pixel, stroke) => stroke.wood_at(pixel.position_2d(), light),
  )
}

fn Stroke.quad(self, light: Light) -> Quad {
  Quad.stroke(@from, @to, max(@from_radius, @to_radius) * 1.8 + 0.5 + light.pixel)
}

fn Stroke.distance_to(self, at: Vec2) -> F32 {
  shapes.taper(at, @from, @to, @from_radius, @to_radius)
}

fn Stroke.shadow(self, light: Light) -> Stroke {
  Stroke {
    ..self,
    from: light.shadow_of(@from, @ground),
    to: light.shadow_of(@to, @ground),
    from_radius: @from_radius * 0.7,
    to_radius: @to_radius * 0.7,
  }
}

fn Stroke.wood_at(self, at: Vec2, light: Light) -> Rgba {
  grain = noise(at * vec2(4, 0.8)) * smoothstep(0.25, 0.8, @to_radius)
  buried = at.y - @ground - (noise(at * 1.2) - 0.3) * 0.7
  light.on(@color * (1 + grain * grain * 2.2))
    .with_alpha(light.cover(max(@distance_to(at), buried)))
}

// Snow lies deepest on what's thick and level.
fn Stroke.snow_at(self, at: Vec2, light: Light) -> Rgba {
  levelness = smoothstep(0.3, 0.8, (@to - @from).normalize_or_zero().x.abs())
  depth = levelness * smoothstep(0.09, 0.16, @to_radius) * (0.5 + noise(at * 0.7) * 0.7)
  distance = @distance_to(at + vec2(0, depth * (0.3 + @to_radius * 0.5))) - depth * 0.1
  rim = smoothstep(-0.18, 0, distance)
  (light.snow(rim * 0.35) * 1.04).with_alpha(light.cover(distance) * smoothstep(0.05, 0.25, depth))
}
