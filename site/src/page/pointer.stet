// Turns what the mouse, fingers and arrow keys do into taps, drags and zooms.
import shading { Vec2, vec2 }
import extra/gestures { Motion }
import ./crosshair
import ./double_clicks
import ./session

var pointers = gestures.Pointers.new()

fn in_window(x: F64, y: F64, event: PointerEvent) -> Vec2 {
  vec2(F32(x / max(event.width, 1.0)), F32(y / max(event.height, 1.0)))
}

fn apply(motion: Motion, event: PointerEvent) {
  (at, by) = (in_window(motion.x, motion.y, event), in_window(motion.dx, motion.dy, event))
  session.drag(at, by, F32(motion.scale))
}

pub fn press(event: PointerEvent) {
  double_clicks.judge(event)
  if not double_clicks.is_stray { crosshair.put_away() }
  @pointers.press(event)
}

pub fn move(event: PointerEvent) {
  if @pointers.move(event) is some(motion) { apply(motion, event) }
}

pub fn lift(event: PointerEvent) {
  is_tap = @pointers.lift(event) and event.button == 0
  if is_tap and not double_clicks.is_stray { session.tap(in_window(event.x, event.y, event)) }
}

pub fn cancel(event: PointerEvent) { @pointers.cancel(event) }

pub fn turn_wheel(event: PointerEvent) {
  event.prevent_default()
  apply(gestures.wheel(event, always_zooms: true), event)
}

// The arrows move the view, and + and - zoom it. They act as if the window were a square this wide.
pub fn press_key(event: KeyEvent) {
  if crosshair.move(event) { return }

  // No control on the page has a use for these keys, so they count wherever the focus is.
  side = 600.0
  motion = gestures.key(KeyEvent { ..event, target_is_self: true }, side, side) else return
  apply(motion, PointerEvent { width: side, height: side })
}
