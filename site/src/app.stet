// The page: a canvas that fills the window, with a few panels over it.
import browser
import widgets/toasts
import widgets/tooltips
import ./page/almanac { Almanac, Farewell, News }
import ./page/card { Card }
import ./page/commands
import ./page/crosshair { Crosshair }
import ./page/double_clicks
import ./page/help { Help, Hint }
import ./page/player
import ./page/pointer
import ./page/session
import ./page/toolbar { Toolbar }

view Page() {
  <main
    class="light"
    on.mount={double_clicks.listen()}
    on.pointerdown={double_clicks.judge(event)}
    // A grayed button gets only the first of these, and one that a finger just misses may get only
    // the second.
    on.pointerup={double_clicks.remember(event)}
    on.mouseup={double_clicks.remember(event)}
    on.keydown={
      commands.hear(event)
      pointer.press_key(event)
    }
  >
    <canvas
      role="img"
      aria-label="Persimmon trees over a snowy village, with thrushes that guard them and flocks that raid them."
      on.mount={player.show_on(element)}
      on.pointerdown={pointer.press(event)}
      on.pointermove={pointer.move(event)}
      on.pointerup={pointer.lift(event)}
      on.pointercancel={pointer.cancel(event)}
      on.wheel={pointer.turn_wheel(event)}
    ></canvas>
    if player.has_gpu == true {
      <div class="panels">
        <Almanac/>
        if session.watched is some(id) { <Card id={id}/> } else { <News/> }
        if session.is_spring {
          <Farewell/>
        } else if not session.has_joined_in {
          <Hint/>
        }
        <Toolbar/>
      </div>
      <Crosshair/>
    }
    if player.has_gpu == false {
      <p class="panel notice" role="alert">
        "This page needs WebGPU, which this browser doesn't offer."
      </p>
    }
    if commands.shows_help { <Help/> }
    <toasts.ToastList/>
    <tooltips.Tooltips/>
  </main>
}
