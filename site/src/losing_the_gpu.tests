// A browser that has no GPU, or takes it away for a while.
import shading { vec2 }
import test_tabs { css, open_tab, role, wait }
import ./helpers/driving { open_village, skip, tap }
import ./helpers/looking { color_at, has_ring, is_dark }
import ./world/helpers { old_tree, run_for }
import ./world/village
import ./world/world { World }

with test_tabs

test "a browser with no GPU is told so" {
  tab = open_tab("/")
  expect tab.texts(role(:alert)) == ["This page needs WebGPU, which this browser doesn't offer."]
}

test "the page pauses, and goes on from where it was if the GPU is lost" {
  set_time_limit(15m)
  tab = open_village(is_drawn: true)
  tab.click("Pause")
  skip(tab, 50s)
  expect tab.texts(css(".season")) == ["10 days to spring"]

  tab.click("Play")
  tab.press("f")
  skip(tab, 25s)
  expect tab.texts(css(".season")) == ["9 days to spring"]

  tab.lose_gpu(missing_for: 1s)
  skip(tab, 3s)
  expect tab.texts(css(".season")) == ["9 days to spring"]
  expect is_dark(color_at(tab, village.plots[old_tree].foot - vec2(0, 1.5)))
}

test "a paused village still has its rings after the GPU is lost" {
  set_time_limit(15m)
  tab = open_village(is_drawn: true)
  var world = World(1)
  _ = run_for(edit world, 2)
  skip(tab, 2s)
  tab.click("Pause")
  tab.lose_gpu(missing_for: 1s)
  skip(tab, 3s)
  expect has_ring(tab, world, old_tree, world.claims.held[old_tree].circle.reach)
}

test "losing the GPU changes nothing in the picture, whatever is going on" {
  set_time_limit(15m)
  tab = open_village(is_drawn: true)
  tap(tab, vec2(120, 42))
  if each(false, true) { tab.click("Cold snap") }
  skip(tab, 16s)
  tab.click("Pause")
  wait(20ms)
  grid = List.filled_by(300, k => vec2(1 + F32(k % 20) * 10.3, 1 + F32(k / 20) * 8.7))
  before = grid.map(at => color_at(tab, at))
  tab.lose_gpu(missing_for: 1s)
  skip(tab, 3s)
  expect grid.map(at => color_at(tab, at)) == before
}
