// All that the viewer can ask for by a button or a key.
import widgets/shortcuts { Command }
import ./crosshair
import ./session

pub type Order =
  | hang
  | take_down
  | tap
  | cold_snap
  | pause
  | speed
  | back
  | forward
  | next_owner
  | stop_watching
  | new_winter
  | help

pub const all: List<Command<Order>> = [
  Command { id: :hang, label: "Hang a string", keys: "h" },
  Command { id: :take_down, label: "Take a string down", keys: "x" },
  Command { id: :tap, label: "Tap at the crosshair", keys: "t" },
  Command { id: :cold_snap, label: "Bring a cold snap", keys: "c" },
  Command { id: :pause, label: "Pause or play", keys: "p" },
  Command { id: :speed, label: "Change the speed", keys: "f" },
  Command { id: :back, label: "Go back ten seconds", keys: "[" },
  Command { id: :forward, label: "Go on ten seconds", keys: "]" },
  Command { id: :next_owner, label: "Watch the next owner", keys: "o" },
  Command { id: :stop_watching, label: "Stop watching", keys: "escape" },
  Command { id: :new_winter, label: "Start a new winter", keys: "shift+n" },
  Command { id: :help, label: "How it works", keys: "?" },
]

pub var shows_help = false
var listener = shortcuts.Listener()

pub fn hear(event: KeyEvent) {
  if @listener.press(event, all) is some(order) { run(order) }
}

pub fn run(order: Order) {
  match order {
    :hang => session.hang_string_anywhere()
    :take_down => session.take_string_down()
    :tap => crosshair.tap()
    :cold_snap => session.bring_cold_snap()
    :pause => session.pause_or_play()
    :speed => session.change_speed()
    :back => session.jump_by(-10)
    :forward => session.jump_by(10)
    :next_owner => session.watch_next_owner()
    :stop_watching => {
      session.stop_watching()
      crosshair.put_away()
    }
    :new_winter => session.start_next_winter()
    :help => @shows_help = not @shows_help
  }
}
