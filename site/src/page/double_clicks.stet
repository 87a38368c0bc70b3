// A button may go when it's clicked, and leave the snow or another button under the pointer. So a
// press that's soon after that click and near it is stray, unless it's on the same button.
import browser

const soon_ms = 500.0
const near_pixels = 20.0

// Where and when a pointer was, in the window's pixels and in real time, and what it was on.
data Touch { x: F64, y: F64, ms: F64, button: Element? }

var recent_clicks: List<Touch> = []
var stray_press: Touch? = none

// No stray click reaches a button. Whatever acts on a press or a lift has to ask this.
pub live is_stray = @stray_press is not none

fn touch_of(event: PointerEvent) -> Touch {
  button = browser.event_of(event.handle)?.target_element?.closest("button")
  Touch { x: event.client_x, y: event.client_y, ms: event.time_stamp, button }
}

fn Touch.is_near(self, x: F64, y: F64) -> Bool { (x - @x).hypot(y - @y) <= near_pixels }

// The page calls this for a press that has bubbled up to it. So an element that acts on the press
// itself calls this first, and so does a dialog, which keeps its presses to itself.
pub fn judge(event: PointerEvent) {
  press = touch_of(event)
  @recent_clicks.retain(click => press.ms - click.ms <= soon_ms)
  is_second =
    @recent_clicks.any(click => click.is_near(press.x, press.y) and click.button != press.button)
  @stray_press = if is_second { press } else { none }
}

pub fn remember(event: PointerEvent) {
  click = touch_of(event)
  if click.button is not none and event.button == 0 and not @is_stray { @recent_clicks.push(click) }
}

// These hear each event before anything on the page does.
pub fn listen() {
  window.on_pointermove(event => follow(event), capture: true)
  window.on_click(event => drop_if_stray(event), capture: true)

  // This would move the focus, or select a word.
  window.on_mousedown(event => if @is_stray { event.prevent_default() }, capture: true)
}

// A press that moves off is a drag, which goes ahead.
fn follow(event: MouseEvent) {
  if @stray_press is some(press) and not press.is_near(event.client_x, event.client_y) {
    @stray_press = none
  }
}

// A key clicks a button too, but with a count of 0.
fn drop_if_stray(click: MouseEvent) {
  if click.detail > 0 and @stray_press.take() is not none { click.stop_propagation() }
}
