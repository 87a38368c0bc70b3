// The loop that moves the winter on and draws it, for as long as the browser has a GPU.
import browser
import gpu
import graphics
import ./session
import ../scene/scene { Scenery }
import ../world/calendar

const tick_ms = 1000.0 / F64(calendar.ticks_per_second)

// A hidden tab gets no frames, so the gap that one frame makes up is limited.
const longest_frame_ms = 250.0

pub var has_gpu: Bool? = none
var screen: HTMLCanvasElement? = none

pub fn show_on(canvas: HTMLCanvasElement) { @screen = canvas }

// A browser may take its GPU away, as after a long sleep, and then have none for a while. The world
// and the picture's state live on the CPU, so they then go on from where they were.
task find_gpu {
  loop {
    @has_gpu = await gpu.start()
    if @has_gpu == true {
      await gpu.lost()
      @has_gpu = none
    }

    await sleep(2s)
  }
}

task play {
  run while @has_gpu == true and @screen is some(canvas)

  scenery = Scenery(session.winter)

  // Starting partway into a tick keeps a 60 Hz screen from getting no tick and then two.
  var last_frame = await Window.next_frame(), unspent_ms = tick_ms / 2.0
  loop {
    now = await Window.next_frame()
    speed = if session.is_paused { 0 } else { session.speed }
    unspent_ms += min(now - last_frame, longest_frame_ms) * F64(speed)
    last_frame = now
    while unspent_ms >= tick_ms {
      session.step()
      unspent_ms -= tick_ms
    }

    graphics.resize_to_display(canvas)
    session.resize(F32(max(canvas.width, 1)) / F32(max(canvas.height, 1)))
    stage = session.history.shown
    stage.scene.draw(canvas, scenery, stage.world, session.lens.view(), session.watched)
  }
}
