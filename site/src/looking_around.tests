// Zooming and moving the view. page/camera.tests has the rules.
import shading { vec2 }
import test_tabs { css, wait }
import ./helpers/driving { open_village, play_to, skip }
import ./helpers/looking { color_at, is_dark }
import ./helpers/reading { card, persimmons }

with test_tabs

test "the wheel zooms in, up to four times" {
  set_time_limit(15m)
  tab = open_village(is_drawn: true)
  (middle, trunk) = (vec2(100, 62.5), vec2(97.7, 70))
  magnified = middle + (trunk - middle) * 4
  expect is_dark(color_at(tab, trunk)) and not is_dark(color_at(tab, magnified))
  for _ in 0..9 { tab.scroll_by(css("canvas"), 0.0, -400.0) }
  wait(20ms)
  expect is_dark(color_at(tab, magnified))
}

test "the keys zoom and look around, wherever the focus is" {
  set_time_limit(15m)
  tab = open_village(is_drawn: true)
  tab.press("p")
  if each(none, some("Hang a string")) is some(button) { tab.focus(button) }
  (middle, trunk) = (vec2(100, 62.5), vec2(97.7, 70))
  magnified = middle + (trunk - middle) * 4
  tab.set_gpu_drawing(false)
  for _ in 0..9 { tab.press("+") }
  skip(tab, 1s)
  expect is_dark(color_at(tab, magnified))

  // An arrow moves the view by a tenth of the window.
  tab.press("left")
  wait(20ms)
  expect is_dark(color_at(tab, magnified + vec2(20, 0))) and not is_dark(color_at(tab, magnified))
}

test "the camera goes along with a watched bird through a zoom, but not once it's moved away" {
  set_time_limit(15m)
  (key, in_the_middle): (Str?, Str) =
    each((none, "Karo"), (some("-"), "Karo"), (some("left"), "Tori"))
  tab = open_village(speed: 4)
  play_to(tab, 60)
  for _ in 0..9 { tab.press("+") }
  tab.press("o")
  if key is some(pressed) { tab.press(pressed) }
  play_to(tab, 600)
  tab.press("escape")
  expect card(tab) == []
  tab.press("t")
  expect card(tab).first() == in_the_middle
}

test "two fingers zoom in as they spread, and tap nothing as they lift" {
  set_time_limit(15m)
  tab = open_village(speed: 4, is_phone: true)
  play_to(tab, 60)
  canvas = css("canvas")
  tab.finger_down(canvas, 380, 250, finger: 1)
  tab.finger_down(canvas, 420, 250, finger: 2)
  tab.finger_move(canvas, 360, 250, finger: 1)
  tab.finger_move(canvas, 440, 250, finger: 2)
  for finger in [1, 2] { tab.finger_up(finger) }
  expect persimmons(tab) == "417 persimmons" and card(tab) == []

  tab.finger_down(canvas, 790, 220)
  tab.finger_up()
  expect card(tab).first() == "Karo"

  for key in ["escape", "0"] { tab.press(key) }
  tab.finger_down(canvas, 790, 220)
  tab.finger_up()
  expect persimmons(tab) == "429 persimmons" and card(tab) == []
}
