// Going back in the winter, by the page's own controls. page/timeline.tests has the rules.
import shading { vec2 }
import test_tabs { BrowserTab, TestColor, css, wait }
import ./looking { color_at, is_dark, open_village, skip }
import ./world/helpers { old_tree }
import ./world/village

with test_tabs

fn behind(tab: BrowserTab) -> List<Text> { tab.texts(css(".behind > *")) }

fn census(tab: BrowserTab) -> Text { tab.texts(css(".census li")).join(", ") }

// Draws a frame, and reads a grid of its pixels.
fn picture(tab: BrowserTab) -> List<TestColor> {
  tab.set_gpu_drawing(true)
  wait(20ms)
  grid = List.filled_by(96, k => vec2(1 + F32(k % 12) * 17.3, 1 + F32(k / 12) * 16.1))
  colors = grid.map(at => color_at(tab, at))
  tab.set_gpu_drawing(false)
  colors
}

test "the brackets jump ten seconds back and on, as far as the furthest moment" {
  set_time_limit(480s)
  tab = open_village()
  skip(tab, 59950ms)
  tab.press("p")
  (colors, screen) = (picture(tab), tab.screen())
  expect census(tab) == "396 persimmons, 7 owners, 41 wanderers" and behind(tab) == []

  for _ in 0..2 { tab.press("[") }
  expect picture(tab)[4].b < 130 and tab.is_visible("Play")
  expect census(tab) == "407 persimmons, 6 owners, 42 wanderers"
  expect behind(tab) == ["0:20 behind", "Back to now", "Start afresh from here"]
  expect tab.texts(css(".news li"))[0]
    == "Suki gives up the stream tree after spending 3.0 bites to save 1."

  for _ in 0..3 { tab.press("]") }
  expect picture(tab) == colors and tab.screen() == screen
}
