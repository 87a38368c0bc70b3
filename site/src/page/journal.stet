// What the page remembers of a winter: its latest news, and how many claims it had over time.
import ./words { Story }
import ../world/calendar { ticks_per_second, winter_ticks }
import ../world/world { World }

const stories_kept = 3
pub const ticks_per_reading = 2 * ticks_per_second
pub const readings_per_winter = winter_ticks / ticks_per_reading

pub data Entry { key number: Int, tick: Size, story: Story }
pub data Reading { claims: Size, is_cold: Bool }

// `entries` has the newest first.
pub type Journal {
  pub readonly entries: List<Entry> = [],
  pub readonly readings: List<Reading> = [],
}

pub fn Journal.new() -> Journal { Journal {} }

// Call this after each of the world's ticks.
pub fn Journal.follow(edit self, world: World) {
  @tell_news(world)
  if world.calendar.ticks % ticks_per_reading == 1 and @readings.size < readings_per_winter {
    @readings.push(Reading { claims: world.claims.held.size, is_cold: world.calendar.is_cold() })
  }
}

// Adds a story for each of the world's events that makes one.
pub fn Journal.tell_news(edit self, world: World) {
  for event in world.events {
    story = words.story_of(event, world) else continue
    number = (@entries.first()?.number else 0) + 1
    @entries.insert(0, Entry { number, tick: world.calendar.ticks, story })
    @entries.truncate(stories_kept)
  }
}

// How many claims there were over time, as the corners of a line.
pub fn step_line(readings: [Reading]) -> Text {
  var steps = List<Text>()
  for x, reading in readings {
    steps.push("{x},{-reading.claims} {x + 1},{-reading.claims}")
  }

  steps.join(" ")
}

// The same, as a shape that stands on y = 0.
pub fn outline(readings: [Reading]) -> Text { "0,0 {step_line(readings)} {readings.size},0" }
