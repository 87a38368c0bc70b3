// Everything that's long and thin, such as a branch, with the snow that lies along it.
import gpu
import graphics { RenderPass }
import shading { Quad, Rgb, Rgba, Vec2, noise, smoothstep, srgb, vec2 }
import ./light { Light }
import ./shapes
import ../world/tree { Tree }
import ../world/village

const bark = srgb(0x5b4d52)
const weathered_wood = srgb(0x4d4a58)

// `ground` is the height of the snow that it stands in or over.
pub data Stroke { from: Vec2, to: Vec2, from_radius: F32, to_radius: F32, color: Rgb, ground: F32 }

pub fn of_tree(tree: Tree) -> List<Stroke> {
  tree.joints[1..].map(joint => {
    parent = tree.joints[joint.parent]

    // A twig that leaves a bough starts thin, and the trunk flares where it meets the ground.
    flare: F32 = if joint.parent == 0 { 1.4 } else { 1 }
    Stroke {
      from: parent.at,
      to: joint.at,
      from_radius: min(parent.thickness(), joint.thickness() * 1.35) * flare,
      to_radius: joint.thickness(),
      color: bark,
      ground: tree.joints[0].at.y,
    }
  })
}

// A line that sags between two points.
pub fn of_line(from: Vec2, to: Vec2, radius: F32, color: Rgb, ground: F32) -> List<Stroke> {
  List.filled_by(16, k => Stroke {
    from: village.sagging(from, to, F32(k) / 16),
    to: village.sagging(from, to, F32(k + 1) / 16),
    from_radius: radius,
    to_radius: radius,
    color,
    ground,
  })
}

pub fn of_telegraph() -> List<Stroke> {
  (color, ground) = (weathered_wood, village.skyline + 5)
  var strokes = List<Stroke>()
  for index, top in village.poles {
    if index > 0 {
      strokes.append(of_line(village.poles[index - 1], top, 0.075, color, ground))
    }

    pole = Stroke {
      from: vec2(top.x, ground),
      to: top - vec2(0, 1),
      from_radius: 0.36,
      to_radius: 0.24,
      color,
      ground,
    }

    strokes.push(pole)
    for arm in [top + vec2(0, 0.5), top + vec2(0, 2.4)] {
      strokes.push(Stroke {
        ..pole,
        from: arm - vec2(2, 0),
        to: arm + vec2(2, 0),
        from_radius: 0.17,
        to_radius: 0.17,
      })
    }
  }

  strokes
}

pub fn draw_shadows(edit pass: RenderPass, strokes: gpu.Buffer<Stroke>, light: Light) {
  pass.draw_quads(
    strokes,
    :alpha,
    stroke => stroke.shadow(light).quad(light),
    (pixel, stroke) => {
      at = pixel.position_2d()
      coverage = light.cover(stroke.shadow(light).distance_to(at))
      light.snow(0.9).with_alpha(
        coverage * smoothstep(16, -6, at.y - stroke.ground) * (0.75 - light.chill * 0.6)
          * (1 - light.thaw)
      )
    },
  )
}

// All the snow goes down before any wood, so that it never cuts across a branch.
pub fn draw(edit pass: RenderPass, strokes: gpu.Buffer<Stroke>, light: Light) {
  pass.draw_quads(
    strokes,
    :alpha,
    stroke => stroke.quad(light),
    (pixel, stroke) => stroke.snow_at(pixel.position_2d(), light),
  )
  pass.draw_quads(
    strokes,
    :alpha,
    stroke => stroke.quad(light),
    (pixel, stroke) => stroke.wood_at(pixel.position_2d(), light),
  )
}

fn Stroke.quad(self, light: Light) -> Quad {
  Quad.stroke(@from, @to, max(@from_radius, @to_radius) * 1.8 + 0.5 + light.pixel)
}

fn Stroke.distance_to(self, at: Vec2) -> F32 {
  shapes.taper(at, @from, @to, @from_radius, @to_radius)
}

fn Stroke.shadow(self, light: Light) -> Stroke {
  Stroke {
    ..self,
    from: light.shadow_of(@from, @ground),
    to: light.shadow_of(@to, @ground),
    from_radius: @from_radius * 0.7,
    to_radius: @to_radius * 0.7,
  }
}

fn Stroke.wood_at(self, at: Vec2, light: Light) -> Rgba {
  grain = noise(at * vec2(4, 0.8)) * smoothstep(0.25, 0.8, @to_radius)
  buried = at.y - @ground - (noise(at * 1.2) - 0.3) * 0.7
  light.on(@color * (1 + grain * grain * 0.9 - grain * 0.7))
    .with_alpha(light.cover(max(@distance_to(at), buried)))
}

// Snow lies deepest on what's thick and level.
fn Stroke.snow_at(self, at: Vec2, light: Light) -> Rgba {
  levelness = smoothstep(0.3, 0.8, (@to - @from).normalize_or_zero().x.abs())
  depth = levelness * smoothstep(0.09, 0.16, @to_radius) * (0.5 + noise(at * 0.7) * 0.7)
    * (1 - light.thaw)
  heaped = @distance_to(at + vec2(0, depth * (0.3 + @to_radius * 0.5))) - depth * 0.1
  distance = max(heaped, at.y - @ground)
  rim = smoothstep(-0.18, 0, distance)
  (light.snow(rim * 0.35) * 1.04).with_alpha(light.cover(distance) * smoothstep(0.05, 0.25, depth))
}
