// The sky, and the mountains that stand against it.
import shading { Rgb, Vec2, abs, exp, floor, fract, noise, random, sin, smoothstep, srgb, vec2 }
import ./light { Light, moon }
import ../world/village { skyline }

const sun_color = srgb(0xfff3dc)
const low_sun_color = srgb(0xff9d76)
const moon_color = srgb(0xfdf6d8)
const forest = srgb(0x2c4a60)
const spring_forest = srgb(0x3f7557)

pub fn color_at(at: Vec2, light: Light) -> Rgb {
  var color = open_sky(at, light)
  color = color.mix(with_peaks(color, at, light), 1 - light.chill * 0.7)
  color = with_wooded_ridge(color, at, light, skyline - 13, 0.3)
  with_wooded_ridge(color, at, light, skyline - 4.5, 0.55)
}

fn open_sky(at: Vec2, light: Light) -> Rgb {
  // Blue and peach would meet in gray, so the sky passes through the color of the shadows.
  upper = light.palette.zenith.mix(light.palette.shaded, smoothstep(-10, 34, at.y) * 0.6)
  color = upper.mix(light.palette.horizon, smoothstep(4, 42, at.y).powi(2))
  with_clouds(with_moon(with_sun(color, at, light), at, light), at, light)
}

fn with_sun(behind: Rgb, at: Vec2, light: Light) -> Rgb {
  distance = (at - light.sun).length()
  disc = sun_color.mix(low_sun_color, smoothstep(14, 30, light.sun.y))
  glow = exp(distance * -0.11) * 0.45
  behind.mix(
    disc,
    max(light.cover(distance - 4.2), glow) * (1 - light.night) * (1 - light.chill * 0.9),
  )
}

fn with_moon(behind: Rgb, at: Vec2, light: Light) -> Rgb {
  distance = (at - moon).length()
  crescent = max(distance - 3.8, 3.5 - (at - moon - vec2(1.7, -0.9)).length())
  shine = max(light.cover(crescent), exp(distance * -0.2) * 0.12) + starlight(at, light)
  behind.mix(moon_color, min(shine, 1) * light.night.powi(2) * (1 - light.chill * 0.9))
}

// Each square of a grid has one star, and most of those are too faint to see.
fn starlight(at: Vec2, light: Light) -> F32 {
  cell = (at / 4).map(floor)
  seed = (cell.x * 131 + cell.y * 7919).to_int_clamped(-9_000_000, 9_000_000) * 3
  star = (cell + vec2(random(seed), random(seed + 1)) * 0.8 + 0.1) * 4
  twinkle = 0.75 + 0.25 * sin(light.time * 3 + star.x * 9)
  light.cover((at - star).length() - 0.13) * random(seed + 2).powi(4) * twinkle
}

fn with_clouds(behind: Rgb, at: Vec2, light: Light) -> Rgb {
  drifted = vec2((at.x - light.time * 0.5) * 0.017, at.y * 0.17)
  thickness = noise(drifted) * 0.75 + noise(drifted * 3.1) * 0.25
  cloud = smoothstep(0.6, 0.63, thickness) * 0.22 + smoothstep(0.55, 0.85, thickness) * 0.3
  behind.mix(light.palette.horizon.mix(light.palette.sunlit, 0.5), cloud * (1 - light.night * 0.6))
}

// A wave with sharp crests, from 0.0 to 1.0.
fn crests(x: F32) -> F32 { 1 - abs(fract(x) * 2 - 1) }

fn with_peaks(behind: Rgb, at: Vec2, light: Light) -> Rgb {
  roughness = noise(vec2(at.x * 0.21, 3)) * 2.4 + noise(vec2(at.x * 0.7, 8)) * 0.6
  top = 39 - crests(at.x / 97 - 0.2) * 15 - crests(at.x / 37 + 0.6) * 5.5 - roughness
  if at.y < top - 1 { return behind }

  // Gullies fan out from each summit, and the slopes that face right are in shadow.
  depth = at.y - top
  side = fract(at.x / 97 - 0.2) - 0.5
  gullies = noise(vec2(at.x * 0.3 - side * depth * 0.9, at.y * 0.13)) * 0.7 + noise(at * 0.8) * 0.3
  shadow = smoothstep(0, 0.03, gullies - 0.5 + sin(side * 6.283) * 0.2)
  slope = light.snow(0.1 + shadow * 0.9).mix(light.palette.zenith, shadow * 0.22)
  behind.mix(slope.mix(light.palette.horizon, smoothstep(24, 46, at.y) * 0.9), light.cover(-depth))
}

// A ridge of snowy cedars that sinks into mist. `clearness` is lower for one that's farther off.
fn with_wooded_ridge(behind: Rgb, at: Vec2, light: Light, level: F32, clearness: F32) -> Rgb {
  swell = (noise(vec2(at.x * 0.022, level)) - 0.5) * 15
  spacing = 0.7 + clearness * 2.2
  treetops = crests(at.x / spacing) * noise(vec2(at.x * 0.9, level)) * spacing * 1.5
  depth = at.y - (level + swell - treetops)
  if depth < -1 { return behind }

  // Snow lies on the rows of treetops below the skyline, each of which is shifted from the last.
  rows = (at.y - swell * 0.8) / spacing
  across = at.x / spacing + floor(rows) * 0.43
  peak = fract(rows) - 1 + crests(across)
  frost = smoothstep(0, 0.15, peak) * smoothstep(0.9, 0, peak) * noise(vec2(across, floor(rows)))
  haze = light.palette.shaded.mix(light.palette.zenith, 0.25)
  woods = haze
    .mix(light.on(forest.mix(spring_forest, light.thaw)), clearness * 1.25)
    .mix(light.snow(0.5), frost * clearness * 0.6 * (1 - light.thaw))
  drift = noise(vec2(at.x * 0.03 + light.time * 0.02, at.y * 0.2 + level))
  mist = smoothstep(0, 13, at.y - level - swell * 0.6 + drift * 4 - 1)
  behind.mix(
    woods.mix(light.palette.horizon.mix(light.snow(0.3), 0.5), mist * 0.8),
    light.cover(-depth),
  )
}
