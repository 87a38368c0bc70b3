// A pointer that the keys move, so that they can tap wherever a mouse can.
import icons { Icon }
import shading { Vec2, vec2 }
import ./session

// It takes this many steps to cross the window.
const steps = 50
const middle = vec2(0.5, 0.5)

// This runs from (0, 0) to (1, 1) across the window, and is none until it's used.
var place: Vec2? = none

// Returns false if this isn't one of the keys that move it.
pub fn move(event: KeyEvent) -> Bool {
  if not event.shift { return false }
  heading: Vec2 = match event.key {
    "ArrowLeft" => vec2(-1, 0)
    "ArrowRight" => vec2(1, 0)
    "ArrowUp" => vec2(0, -1)
    "ArrowDown" => vec2(0, 1)
    else => return false
  }

  event.prevent_default()
  @place = ((@place else middle) + heading / steps).map(shading.saturate)
  true
}

pub fn tap() {
  at = @place else middle
  @place = at
  session.tap(at)
}

pub fn put_away() { @place = none }

pub view Crosshair() {
  if @place is some(at) {
    <div class="crosshair" style.left="{at.x * 100}%" style.top="{at.y * 100}%">
      <Icon name={icons.crosshair}/>
    </div>
  }
}
