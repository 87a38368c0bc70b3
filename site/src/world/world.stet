// One winter in the village. It knows nothing of the page or the GPU.
import ./calendar { Calendar }
import ./orchard { Orchard }
import ../rules/ledger { Ledger }

pub data World { ledger: Ledger, orchard: Orchard, calendar: Calendar = Calendar() }

pub fn World.new() -> World {
  var ledger = Ledger()
  orchard = Orchard(edit ledger)
  World { ledger, orchard }
}

// Moves everything on by one tick.
pub fn World.step(edit self) { @calendar.step() }
