// The winter that's being watched, and the loop that moves and draws it.
import browser
import gpu
import graphics
import ./camera
import ../scene/scene { Scene }
import ../world/calendar
import ../world/world { World }

const tick_ms = 1000.0 / F64(calendar.ticks_per_second)

// A hidden tab gets no frames, so the gap that one frame makes up is limited.
const longest_frame_ms = 250.0

pub var has_gpu: Bool? = none
var screen: HTMLCanvasElement? = none

// The world lives on the CPU, so it goes on from where it was if the GPU is lost.
var winter = World(1)

pub fn show_on(canvas: HTMLCanvasElement) { @screen = canvas }

// A browser may take its GPU away, as after a long sleep, and then have none for a while.
task find_gpu {
  loop {
    @has_gpu = await gpu.start()
    if @has_gpu == true {
      await gpu.lost()
      @has_gpu = none
    }

    await sleep(2s)
  }
}

task play {
  run while @has_gpu == true and @screen is some(canvas)

  var picture = Scene(@winter)

  // Starting partway into a tick keeps a 60 Hz screen from getting no tick and then two.
  var last_frame = await Window.next_frame(), unspent_ms = tick_ms / 2.0
  loop {
    now = await Window.next_frame()
    unspent_ms += min(now - last_frame, longest_frame_ms)
    last_frame = now
    while unspent_ms >= tick_ms {
      @winter.step()
      picture.follow(@winter)
      unspent_ms -= tick_ms
    }

    graphics.resize_to_display(canvas)
    picture.draw(canvas, @winter, camera.frame(F32(canvas.width) / F32(max(canvas.height, 1))))
  }
}
