import ../page/camera { Camera }

// A window is this many tenths as wide as it's tall.
type Shape = Int where 3 <= it <= 50

type Fall = flurry | blizzard | petals

// The heaviest snow has about this many flakes to a square unit.
const thickness: F32 = 0.082

// Counts the flakes in each of twenty strips across the window and twenty down it, at many moments.
fn expect_even_fall(shape: Shape, dragged: F32, fall: Fall) {
  var lens = Camera()
  lens.resize(F32(shape) / 10)
  lens.drag(vec2(0.5, 0.5), vec2(dragged, 0), 1)
  (window, flakes, moments) = (lens.view(), scatter_flakes(), 40)
  (chill, heaviness): (F32, F32) = if fall == :blizzard { (1, 1) } else { (0, 0.2) }
  var columns = List.filled(20, 0), rows = List.filled(20, 0)
  for moment in 0..moments {
    time = F32(moment) * 12.3
    thaw: F32 = if fall == :petals { 1 } else { 0 }
    light = Light { ..Light.new(Calendar(), chill, 0.25), time, thaw }
    for flake in flakes.items() {
      quad = flake.quad(wind(chill) * time, heaviness, light)
      uv = (quad.center - window.top_left) / window.size
      if quad.across.length() == 0 or not (0 <= uv.x < 1 and 0 <= uv.y < 1) { continue }
      columns[(uv.x * 20).floor().to_int_clamped(0, 19)] += 1
      rows[(uv.y * 20).floor().to_int_clamped(0, 19)] += 1
    }
  }

  wanted = window.size.x * window.size.y / 20 * thickness * heaviness * F32(moments)
  for seen in columns + rows { expect 0.8 < F32(seen) / wanted < 1.2 }
}

test "snow and petals fill every shape of window evenly, wherever it's dragged" {
  set_time_limit(120s)
  expect_even_fall(each(3, 5, 10, 16, 21, 26, 32, 36, 43, 50), each(F32(-9), 9), each(Fall.all))
}
