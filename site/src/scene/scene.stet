// Draws a World, from far to near.
import browser
import graphics { Frame, RenderPass }
import shading { Camera2d, Rgb, Vec2, black }
import ./fields
import ./light { Light }
import ./sky
import ../world/world { World }

pub fn draw(canvas: HTMLCanvasElement, world: World, camera: Camera2d) {
  frame = Frame.new(canvas)
  light = Light.new(world.calendar, camera.size.y / F32(frame.height))
  frame.render_to_screen(black, (edit pass) => {
    pass.camera = camera
    pass.fill(pixel => landscape(pixel.position_2d(), light))
  })
}

fn landscape(at: Vec2, light: Light) -> Rgb {
  field = light.cover(fields.far_edge(at.x) - at.y)
  var color = black
  if field < 1 { color += sky.color_at(at, light) * (1 - field) }
  if field > 0 { color += fields.color_at(at, light) * field }
  color
}
