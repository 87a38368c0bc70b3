// The young leaves that open along the twigs in spring.
import gpu
import graphics { RenderPass }
import shading { Quad, direction, fract, sin, smoothstep, srgb }
import ./light { Light }
import ./strokes { Stroke }

const bright = srgb(0xb9df55)
const deep = srgb(0x3f8f42)

// Only a branch that's thinner than this has a leaf.
const thickest_twig: F32 = 0.25

pub fn draw(edit pass: RenderPass, branches: gpu.Buffer<Stroke>, light: Light) {
  pass.draw_quads(
    branches,
    :alpha,
    twig => quad(twig, light),
    (pixel, twig) => {
      across = pixel.uv.y * 2 - 1
      half_width = sin(pixel.uv.x * 3.14)
      color = bright.mix(deep, variety(twig) * 0.8 + smoothstep(-0.1, 0.1, across) * 0.2)
      light.on(color).with_alpha(smoothstep(0, 0.2, half_width - across.abs()))
    },
  )
}

fn variety(twig: Stroke) -> F32 { fract(twig.to.x * 7.31 + twig.to.y * 3.17) }

fn quad(twig: Stroke, light: Light) -> Quad {
  opened = smoothstep(0, 0.3, light.thaw - 0.3 - variety(twig) * 0.4)
  length = if twig.to_radius < thickest_twig { opened * 1.3 } else { 0 }
  turn = direction(variety(twig) * 2 - 1 + sin(light.time * 1.5 + twig.to.x * 0.2) * 0.15)
  half = (twig.to - twig.from).normalize_or_zero().rotate(turn) * length
  Quad { center: twig.to + half, across: half, down: half.perpendicular() * 0.55 }
}
