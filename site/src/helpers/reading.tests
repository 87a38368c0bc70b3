// Ways for a page test to read the panels.
import test_tabs { BrowserTab, css }

pub const ninth_string_notice = "All 8 strings are up. Take one down, or wait for one to be eaten."

pub fn census(tab: BrowserTab) -> Text { tab.texts(css(".census li")).join(", ") }

pub fn persimmons(tab: BrowserTab) -> Text { tab.texts(css(".census li"))[0] }

pub fn news(tab: BrowserTab) -> List<Text> { tab.texts(css(".news li")) }

// How far behind the viewer is, and the offers beside that.
pub fn behind(tab: BrowserTab) -> List<Text> { tab.texts(css(".behind > *")) }

pub fn speed_of(tab: BrowserTab) -> Int {
  label = tab.texts(css(`[aria-label^="Speed"]`))[0]
  label.replace("×", "").to_int() else panic("the speed is a number")
}

// Reads the tick that's shown from the place of the strip's marker.
pub fn tick_of(tab: BrowserTab) -> Int {
  style = tab.attribute(css(".marker"), "style") else panic("the marker has a place")
  percent = style.replace("left:", "").cut('%').0.trim().to_float() else panic("it's a number")
  (percent * 288.0).round().to_int_clamped()
}

// The strip's dots of one kind, by their ticks.
pub fn marks(tab: BrowserTab, kind: Str) -> List<Int> {
  path = tab.attribute(css(".history .{kind}"), "d") else ""
  places = path.split('M').list().filter_map(dot => dot.cut(',').0.to_float())
  places.map(x => (x * 120.0).round().to_int_clamped())
}

// The watched bird's name, its standing and what it's doing. It's empty if there's no card.
pub fn card(tab: BrowserTab) -> List<Text> { tab.texts(css(".card-of-bird :is(h2, p)")) }
