// Draws a World, from far to near.
import browser
import gpu
import graphics { Frame, RenderPass }
import shading { Camera2d, Rgb, Vec2, black }
import ./fields
import ./light { Light }
import ./persimmons
import ./sky
import ./strokes { Stroke }
import ../world/world { World }

// What never moves is sent to the GPU once.
pub type Scene { woodwork: gpu.Buffer<Stroke> }

pub fn Scene.new(world: World) -> Scene {
  Scene { woodwork: gpu.Buffer.of(world.orchard.trees.flat_map(strokes.of_tree)) }
}

pub fn Scene.draw(self, canvas: HTMLCanvasElement, world: World, camera: Camera2d) {
  frame = Frame.new(canvas)
  light = Light.new(world.calendar, camera.size.y / F32(frame.height))
  frame.render_to_screen(black, (edit pass) => {
    pass.camera = camera
    pass.fill(pixel => landscape(pixel.position_2d(), light))
    strokes.draw_shadows(edit pass, @woodwork, light)
    strokes.draw(edit pass, @woodwork, light)
    persimmons.draw(edit pass, world, light)
  })
}

fn landscape(at: Vec2, light: Light) -> Rgb {
  field = light.cover(fields.far_edge(at.x) - at.y)
  var color = black
  if field < 1 { color += sky.color_at(at, light) * (1 - field) }
  if field > 0 { color += fields.color_at(at, light) * field }
  color
}
