// What the card says of a bird that has nothing to do. page/words.tests has the rule.
import shading { vec2 }
import test_tabs { BrowserTab, css }
import ./going_back { open_undrawn, play_to }
import ./looking { tap }

with test_tabs

// The bird's name, what it's doing, and its reserve.
fn card(tab: BrowserTab) -> List<Text> { tab.texts(css("h2, .activity, .amount")) }

test "a bird that can find no food is said to be hungry" {
  set_time_limit(1920s)
  tab = open_undrawn(800, 500)
  for tick in [22_500, 24_000, 25_500] {
    play_to(tab, tick)
    tab.press("c")
  }

  play_to(tab, 26_700)
  tap(tab, vec2(773, 294) / 4)
  expect card(tab) == ["Same", "Hungry, and looking for food.", "1.4 bites"]
  play_to(tab, 27_167)
  expect card(tab) == ["Same", "Hungry, and looking for food.", "0.0 bites"]
}

test "a bird isn't said to be dozing until it has landed" {
  set_time_limit(480s)
  tab = open_undrawn(800, 500)
  play_to(tab, 5200)
  tap(tab, vec2(563, 393) / 4)
  expect card(tab)[..2] == ["Rina", "Flying to a perch."]
  play_to(tab, 5300)
  expect card(tab)[..2] == ["Rina", "Dozing until dawn."]
}
