// One winter in the village. It knows nothing of the page or the GPU.
import ./calendar { Calendar }

pub data World { calendar: Calendar = Calendar() }

pub fn World.new() -> World { World {} }

// Moves everything on by one tick.
pub fn World.step(edit self) { @calendar.step() }
