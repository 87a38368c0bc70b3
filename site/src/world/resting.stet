// Where a bird goes when it has nothing to do.
import shading { Vec2 }
import ./village
import ./world { World }
import ../rules/ledger { BirdId }

// Sends a bird to a roof or a patch of snow. Of a few tries, it takes the one with the most room.
pub fn rest(edit world: World, id: BirdId) {
  spots = List.filled_by(4, _ => village.resting_place(edit world.dice))
  spot = spots.max_by(spot => elbow_room(world, spot)) else panic("there are four spots")
  (world.birds[id].doing, world.birds[id].comebacks) = (:resting(spot), 0)
}

fn elbow_room(world: World, spot: Vec2) -> F32 {
  var room: F32 = 6
  for bird in world.birds {
    if bird.doing is :resting(taken) { room = min(room, (taken - spot).length()) }
  }

  room
}
