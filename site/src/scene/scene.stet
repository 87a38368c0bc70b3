// Draws a World, from far to near.
import browser
import gpu
import graphics { Frame }
import shading { Camera2d, Rgb, Vec2, black }
import ./cedars { Cedar }
import ./fields
import ./houses
import ./leaves
import ./light { Light }
import ./persimmons
import ./racks
import ./sky
import ./specks { Specks }
import ./strokes { Stroke }
import ./territories { Territories }
import ./thrushes
import ./weather { Flake, Weather }
import ../rules/ledger { BirdId }
import ../world/village { House }
import ../world/world { World }

// What never changes is sent to the GPU once, and has to be sent again if the GPU is lost.
pub type Scenery {
  telegraph: gpu.Buffer<Stroke>,
  cedars: gpu.Buffer<Cedar>,
  houses: gpu.Buffer<House>,
  trees: gpu.Buffer<Stroke>,
  flakes: gpu.Buffer<Flake>,
}

pub fn Scenery.new(world: World) -> Scenery {
  Scenery {
    telegraph: gpu.Buffer.of(strokes.of_telegraph()),
    cedars: gpu.Buffer.of(cedars.plant()),
    houses: gpu.Buffer.of(village.houses),
    trees: gpu.Buffer.of(world.orchard.trees.flat_map(strokes.of_tree)),
    flakes: weather.scatter_flakes(),
  }
}

// What the picture remembers from one tick to the next. None of it is on the GPU.
pub type Scene { territories: Territories, specks: Specks, weather: Weather }

pub fn Scene.new() -> Scene {
  Scene { territories: Territories(), specks: Specks(), weather: Weather() }
}

// Nothing is carried from one winter to the next but the white fade between them.
pub fn Scene.for_next_winter(self) -> Scene {
  Scene { ..Scene(), weather: @weather.only_whiteout() }
}

// Call this after each of the world's ticks.
pub fn Scene.follow(edit self, world: World) {
  @territories.follow(world)
  @specks.follow(world)
  @weather.follow(world.calendar)
}

// Shows the owners' sums as they now stand, with no time passing.
pub fn Scene.fray_rings(edit self, world: World) { @territories.fray(world) }

pub fn Scene.draw(
  self,
  canvas: HTMLCanvasElement,
  scenery: Scenery,
  world: World,
  camera: Camera2d,
  watched: BirdId?,
) {
  frame = Frame.new(canvas)
  light = Light.new(world.calendar, @weather.chill, camera.size.y / F32(frame.height))
  frame.render_to_screen(black, (edit pass) => {
    pass.camera = camera
    pass.fill(pixel => landscape(pixel.position_2d(), light))
    strokes.draw(edit pass, scenery.telegraph, light)
    cedars.draw(edit pass, scenery.cedars, light)
    houses.draw(edit pass, scenery.houses, light)
    strokes.draw_shadows(edit pass, scenery.trees, light)
    @territories.draw(edit pass, light)
    strokes.draw(edit pass, scenery.trees, light)
    if light.thaw > 0 { leaves.draw(edit pass, scenery.trees, light) }
    racks.draw(edit pass, world, light)
    persimmons.draw(edit pass, world, light)
    @specks.draw(edit pass, light)
    thrushes.draw(edit pass, world, light)
    @weather.draw(edit pass, scenery.flakes, light)
    if watched is some(id) { thrushes.draw_marker(edit pass, world.birds[id], light) }
  })
}

fn landscape(at: Vec2, light: Light) -> Rgb {
  field = light.cover(fields.far_edge(at.x) - at.y)
  var color = black
  if field < 1 { color += sky.color_at(at, light) * (1 - field) }
  if field > 0 { color += fields.color_at(at, light) * field }
  color
}
