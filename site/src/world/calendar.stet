// The last days of winter, counted in ticks.

pub const ticks_per_second = 60
pub const tick_seconds: F32 = 1.0 / 60.0
pub const day_ticks = 48 * ticks_per_second
pub const winter_days = 10
pub const winter_ticks = winter_days * day_ticks
const spring_ticks = 26 * ticks_per_second

// The share of a day that has gone by when the birds settle for the night.
pub const nightfall: F32 = 0.86

pub const cold_snap_ticks = 25 * ticks_per_second

// `cold_ticks` is what's left of a cold snap.
pub type Calendar { pub readonly ticks: Size = 0, pub readonly cold_ticks: Size = 0 }

pub fn Calendar.new() -> Calendar { Calendar {} }

pub fn Calendar.step(edit self) {
  @ticks += 1
  if @is_cold() { @cold_ticks -= 1 }
}

// A cold snap that's already blowing starts over. None lasts into spring.
pub fn Calendar.bring_cold_snap(edit self) {
  @cold_ticks = (winter_ticks - @ticks).clamp(0, cold_snap_ticks)
}

pub fn Calendar.is_cold(self) -> Bool { @cold_ticks > 0 }

pub fn Calendar.seconds(self) -> F32 { F32(@ticks) * tick_seconds }

// This runs from 0.0 at dawn to 1.0 at the next dawn. A winter opens a little after sunrise.
pub fn Calendar.time_of_day(self) -> F32 {
  F32((@ticks + day_ticks / 10) % day_ticks) / F32(day_ticks)
}

pub fn Calendar.is_night(self) -> Bool { @time_of_day() >= nightfall }

pub fn Calendar.days_left(self) -> Int { max(winter_ticks - @ticks, 0).ceil_div(day_ticks) }

pub fn Calendar.is_spring(self) -> Bool { @ticks >= winter_ticks }

// How far the snow has melted, from 0.0 to 1.0.
pub fn Calendar.thaw(self) -> F32 { (F32(@ticks - winter_ticks) * tick_seconds / 12).clamp(0, 1) }

pub fn Calendar.ticks_to_next_winter(self) -> Int { winter_ticks + spring_ticks - @ticks }
