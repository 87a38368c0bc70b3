// The light at one moment. Everything is colored by it, which makes the parts look like one print.
import math { pi }
import shading { Rgb, Vec2, mix, noise, sin, smoothstep, srgb, vec2, white }
import ../world/calendar { Calendar, nightfall }

// `sunlit` and `shaded` are the colors of snow, in the open and in shadow.
pub data Palette { zenith: Rgb, horizon: Rgb, sunlit: Rgb, shaded: Rgb }

pub const moon = vec2(104, 13)

const dawn = palette(0x6f8fb8, 0xfbd9bd, 0xfff1e6, 0xb4bcdc)
const noon = palette(0x4f86b5, 0xe6efee, 0xfdfcf7, 0xb3c8e2)
const dusk = palette(0x474f8f, 0xf9b48a, 0xfbdcc8, 0xa39fc9)
const midnight = palette(0x0d1738, 0x35508a, 0x93a9d6, 0x566a9f)
const blizzard = palette(0x55677f, 0xaebfd0, 0xd6e4f2, 0x8aa3c6)

fn palette(zenith: u32, horizon: u32, sunlit: u32, shaded: u32) -> Palette {
  Palette {
    zenith: srgb(zenith),
    horizon: srgb(horizon),
    sunlit: srgb(sunlit),
    shaded: srgb(shaded),
  }
}

fn Palette.mix(self, other: Palette, amount: F32) -> Palette {
  Palette {
    zenith: @zenith.mix(other.zenith, amount),
    horizon: @horizon.mix(other.horizon, amount),
    sunlit: @sunlit.mix(other.sunlit, amount),
    shaded: @shaded.mix(other.shaded, amount),
  }
}

// `pixel` is the size of one of the screen's, in the village's units. `night`, `chill` and `thaw`
// run from 0.0 to 1.0.
pub data Light {
  palette: Palette,
  time: F32,
  pixel: F32,
  night: F32,
  chill: F32,
  thaw: F32,
  sun: Vec2,
}

pub fn Light.new(calendar: Calendar, chill: F32, pixel: F32) -> Light {
  hour = calendar.time_of_day()
  colors = midnight
    .mix(dawn, smoothstep(0, 0.07, hour))
    .mix(noon, smoothstep(0.1, 0.3, hour))
    .mix(dusk, smoothstep(0.6, 0.77, hour))
    .mix(midnight, smoothstep(0.79, 0.89, hour))
  night = max(smoothstep(0.07, 0, hour), smoothstep(0.77, 0.88, hour))
  course = hour / nightfall
  sun = vec2(92 + course * 45, 38 - sin(course * pi).max_ignoring_nan(0).sqrt() * 31)
  Light {
    palette: colors.mix(blizzard, chill * (0.9 - night * 0.78)),
    time: calendar.seconds(),
    pixel,
    night,
    chill,
    thaw: calendar.thaw(),
    sun,
  }
}

// How a surface of this color looks in the open.
pub fn Light.on(self, color: Rgb) -> Rgb { color * @palette.sunlit }

// The same for the fruit and the birds, which keep more of their color so that they can be watched
// at night.
pub fn Light.on_bright(self, color: Rgb) -> Rgb { color * @palette.sunlit.mix(white, 0.35) }

// Snow that's this far in shadow, from 0.0 to 1.0.
pub fn Light.snow(self, shadow: F32) -> Rgb { @palette.sunlit.mix(@palette.shaded, shadow) }

// How much snow is left at a place, from 0.0 to 1.0. It melts in patches.
pub fn Light.snow_left(self, at: Vec2) -> F32 {
  if @thaw == 0 { return 1 }
  depth = noise(at * vec2(0.06, 0.2)) * 0.7 + noise(at * vec2(0.5, 1)) * 0.25 + 0.03
  smoothstep(-0.015, 0.015, depth - @thaw)
}

// How much of a pixel a shape covers, given the distance to its edge, which is negative inside.
pub fn Light.cover(self, distance: F32) -> F32 { smoothstep(@pixel * 0.7, @pixel * -0.7, distance) }

// Where a point's shadow falls, if the snow under it is at the height `ground`. The sun and the
// moon are behind the village, so shadows fan out toward the viewer.
pub fn Light.shadow_of(self, at: Vec2, ground: F32) -> Vec2 {
  source_x = mix(@sun.x, moon.x, @night)
  vec2(at.x, ground) + vec2((at.x - source_x) * 0.006, 0.3) * (ground - at.y)
}
