// What the card says of a bird that has nothing to do. page/words.tests has the rule.
import test_tabs { BrowserTab, css }
import ./helpers/driving { open_village, play_to, tap_pixel }

with test_tabs

// The bird's name, what it's doing, and its reserve.
fn card(tab: BrowserTab) -> List<Text> { tab.texts(css("h2, .activity, .amount")) }

test "a bird that can find no food is said to be hungry" {
  set_time_limit(1920s)
  tab = open_village(speed: 4)
  for tick in [22_500, 24_000, 25_500] {
    play_to(tab, tick)
    tab.press("c")
  }

  play_to(tab, 26_700)
  tap_pixel(tab, 773, 294)
  expect card(tab) == ["Same", "Hungry, and looking for food.", "1.4 bites"]
  play_to(tab, 27_167)
  expect card(tab) == ["Same", "Hungry, and looking for food.", "0.0 bites"]
}

test "a bird isn't said to be dozing until it has landed" {
  set_time_limit(480s)
  tab = open_village(speed: 4)
  play_to(tab, 5200)
  tap_pixel(tab, 563, 393)
  expect card(tab)[..2] == ["Rina", "Flying to a perch."]
  play_to(tab, 5300)
  expect card(tab)[..2] == ["Rina", "Dozing until dawn."]
}
