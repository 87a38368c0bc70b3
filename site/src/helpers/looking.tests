// Ways for a page test to look at the picture.
import shading { Vec2, vec2 }
import test_tabs { BrowserTab, TestColor, css, wait }
import ../rules/circle { Circle }
import ../scene/territories
import ../scene/thrushes
import ../world/orchard
import ../world/village
import ../world/world { World }

// In a window of 800 by 500, each of the village's units is four pixels.
pub const pixels_per_unit = 4.0

pub fn color_at(tab: BrowserTab, at: Vec2) -> TestColor {
  tab.color_at(css("canvas"), F64(at.x) * pixels_per_unit, F64(at.y) * pixels_per_unit)
}

// Draws a frame, and reads a grid of its pixels.
pub fn picture(tab: BrowserTab) -> List<TestColor> {
  tab.set_gpu_drawing(true)
  wait(20ms)
  grid = List.filled_by(96, k => vec2(1 + F32(k % 12) * 17.3, 1 + F32(k / 12) * 16.1))
  colors = grid.map(at => color_at(tab, at))
  tab.set_gpu_drawing(false)
  colors
}

// The middle of the folded wing of a bird whose feet are here.
pub fn wing_of(feet: Vec2) -> Vec2 {
  feet - vec2(0, (thrushes.leg_height + 0.1) * village.nearness(feet.y))
}

pub fn is_dyed(color: TestColor, site: Size) -> Bool {
  dye = Int(territories.dye_of(site))
  [(color.r, dye >> 16), (color.g, (dye >> 8) & 255), (color.b, dye & 255)].all(
    ((seen, wanted)) => (Int(seen) - wanted).abs() < 60
  )
}

// At how many of 40 places on a ring the snow shows through. They're on its upper right, where the
// brush is heavy.
pub fn gaps_in_ring(tab: BrowserTab, border: Circle) -> Int {
  List.filled_by(40, k => shading.direction(F32(k) * 0.06 - 1.5)).count(heading => {
    color_at(tab, orchard.place_of(border.center) + heading * F32(border.reach)).b > 190
  })
}

// Whether the picture has a ring of this site's color at this distance from its center.
pub fn has_ring(tab: BrowserTab, world: World, site: Size, reach: Int) -> Bool {
  center = orchard.place_of(world.orchard.sites[site].center)
  [F32(0), -0.3, 0.3].any(slack => {
    is_dyed(color_at(tab, center + vec2(0.6, -0.8) * (F32(reach) + slack)), site)
  })
}

pub fn is_snow(color: TestColor) -> Bool { color.r > 190 and color.g > 190 and color.b > 190 }
pub fn is_orange(color: TestColor) -> Bool { color.r > 190 and color.g < 190 and color.b < 110 }
pub fn is_dark(color: TestColor) -> Bool { color.r < 110 and color.g < 110 and color.b < 110 }

pub fn is_chestnut(color: TestColor) -> Bool {
  100 < color.r < 175 and Int(color.r) > Int(color.g) + 35 and color.b < 90
}

pub fn is_tawny(color: TestColor) -> Bool {
  110 < color.r < 190 and color.r > color.g > color.b and color.r < color.b + 70
}

pub fn is_brown(color: TestColor) -> Bool { is_chestnut(color) or is_dark(color) }
pub fn is_blue(color: TestColor) -> Bool { Int(color.b) > Int(color.r) + 30 }
