// The strip of owners, which is also the winter's timeline.
import ./double_clicks
import ./journal { readings_per_winter, ticks_per_reading }
import ./session
import ./stage { Deed }
import ../rules/ledger { BirdId }
import ../world/calendar { winter_ticks }

// A pointer that's down on the strip. It keeps the bird that was being watched, since a drag may
// pass over a time when that bird was away.
data Grip { pointer: Int, watched: BirdId? }

live readings = session.history.readings()
live dropped = session.history.dropped
live deeds = session.history.deeds
live tallest = max((@readings + @dropped).map(reading => reading.claims).max() else 0, 7) + 1

// The strip is a unit wide for each reading, and all of spring is at its right end.
fn x_of(tick: Int) -> F64 { F64(min(tick, winter_ticks)) / F64(ticks_per_reading) }

fn tick_under(event: PointerEvent) -> Int {
  (event.x / max(event.width, 1.0) * F64(winter_ticks)).round().to_int_clamped(0, winter_ticks)
}

// A path with a dot at this height for each tick that has such a deed.
fn dots(deeds: Map<Size, List<Deed>>, y: F64, is_marked: fn(Deed) -> Bool) -> Text {
  var path = ""
  for tick, done in deeds {
    if done.any(is_marked) { path.add("M{x_of(tick).to_fixed(2)},{y.to_fixed(2)}h0") }
  }

  path
}

pub view Strip() {
  var grip: Grip? = none

  live marker = x_of(session.history.tick)
  live strings = dots(@deeds, F64(@tallest) * -0.17, deed => deed is :hang(_))
  live taken_down = dots(@deeds, F64(@tallest) * -0.5, deed => deed is :take_down(_))
  live snaps = dots(@deeds, F64(@tallest) * -0.83, deed => deed == :cold_snap)

  fn follow(event: PointerEvent) {
    if @grip is some(grip) and grip.pointer == event.id and not double_clicks.is_stray {
      session.go_to(tick_under(event), grip.watched)
    }
  }

  fn let_go(event: PointerEvent) {
    if @grip?.pointer == event.id { @grip = none }
  }

  <div
    class="timeline"
    on.pointerdown={
      if event.button != 0 { return }
      double_clicks.judge(event)
      @grip = Grip { pointer: event.id, watched: session.watched }
      follow(event)
    }
    on.pointermove={follow(event)}
    on.pointerup={let_go(event)}
    on.pointercancel={let_go(event)}
  >
    <svg
      class="history"
      viewBox="0 {-@tallest} {readings_per_winter} {@tallest}"
      preserveAspectRatio="none"
      role="img"
      tabindex="0"
      aria-label="A timeline of the number of owners through this winter"
      aria-keyshortcuts="[ ]"
      data-tip="Owners through the winter. Tap to go back."
    >
      for x, reading in @readings key x {
        if reading.is_cold {
          <rect class="cold" x={x} y={-@tallest} width="1.1" height={@tallest}/>
        }
      }
      <polygon points={journal.outline(@readings)}/>
      <path class="strings" d={@strings}/>
      <path class="taken-down" d={@taken_down}/>
      <path class="snaps" d={@snaps}/>
      if session.history.is_behind() {
        <rect
          class="ahead"
          x={@marker}
          y={-@tallest}
          width={F64(@readings.size) - @marker}
          height={@tallest}
        />
      }
      if not @dropped.is_empty() { <polyline points={journal.step_line(@dropped)}/> }
    </svg>
    <div class="marker" style.left="{@marker * 100.0 / F64(readings_per_winter)}%"></div>
  </div>
}
