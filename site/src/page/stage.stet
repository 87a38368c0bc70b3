// The village with its news and its picture, and what a tick or a deed does to all three.
import shading { Vec2 }
import ./journal { Journal }
import ../scene/scene { Scene }
import ../world/orchard { is_tree }
import ../world/strings
import ../world/sums { is_paying }
import ../world/world { World }

// Something that the viewer does to the village. A string is chosen before it becomes a deed, so
// that a replay takes the same one down whichever bird is being watched.
pub type Deed = hang(wanted: Vec2) | take_down(site: Size) | cold_snap

// The village at one tick, with what the panels and the picture remember by then.
pub data Stage { world: World, journal: Journal = Journal(), scene: Scene = Scene() }

pub fn Stage.step(edit self) {
  @world.step()
  @journal.follow(@world)
  @scene.follow(@world)
}

// Does a deed, with all that follows from it before the next tick. Returns false if it's refused.
pub fn Stage.attempt(edit self, deed: Deed) -> Bool {
  // Whatever the viewer does, the seven trees keep their fruit.
  claim every number, was in old @world.ledger.fruit {
    if is_tree(was.site) { @world.ledger.fruit[number].bites == was.bites }
  }

  // Nor does it leave any owner with no fruit, or with a cost above its saving.
  claim every id, held in @world.claims.held {
    if held.recent() returns _ {
      old @world.claims.held.get(id) == held
        and (is_paying(@world, held) or not is_paying(old @world, held))
    }
  }

  if @world.calendar.is_spring() { return false }
  match deed {
    :hang(wanted) => return strings.hang(edit @world, wanted)
    :cold_snap => @world.calendar.bring_cold_snap()
    :take_down(site) => {
      if not strings.take_down(edit @world, site) { return false }

      // Owners may have given up, which has to show even if the page is paused.
      @journal.tell_news(@world)
      @scene.fray_rings(@world)
    }
  }

  true
}
