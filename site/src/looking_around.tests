// Zooming and moving the view. page/camera.tests has the rules.
import shading { vec2 }
import test_tabs { css, wait }
import ./helpers/driving { open_village, skip }
import ./helpers/looking { color_at, is_dark }

with test_tabs

test "the wheel zooms in, up to four times" {
  set_time_limit(480s)
  tab = open_village(is_drawn: true)
  (middle, trunk) = (vec2(100, 62.5), vec2(97.7, 70))
  magnified = middle + (trunk - middle) * 4
  expect is_dark(color_at(tab, trunk)) and not is_dark(color_at(tab, magnified))
  for _ in 0..9 { tab.scroll_by(css("canvas"), 0.0, -400.0) }
  wait(20ms)
  expect is_dark(color_at(tab, magnified))
}

test "the keys zoom and look around, wherever the focus is" {
  set_time_limit(480s)
  tab = open_village(is_drawn: true)
  tab.press("p")
  if each(none, some("Hang a string")) is some(button) { tab.focus(button) }
  (middle, trunk) = (vec2(100, 62.5), vec2(97.7, 70))
  magnified = middle + (trunk - middle) * 4
  tab.set_gpu_drawing(false)
  for _ in 0..9 { tab.press("+") }
  skip(tab, 1s)
  expect is_dark(color_at(tab, magnified))

  // An arrow moves the view by a tenth of the window.
  tab.press("left")
  wait(20ms)
  expect is_dark(color_at(tab, magnified + vec2(20, 0))) and not is_dark(color_at(tab, magnified))
}
