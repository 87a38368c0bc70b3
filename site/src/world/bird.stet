// One thrush, and what it's doing.
import shading { Vec2, vec2 }
import ./flight { Body }
import ../rules/ledger { FruitId }

// Each of these includes the flight to the place where it's done.
pub type Doing =
  | away
  | resting(spot: Vec2)
  | feeding(fruit: FruitId)
  | flocking(flock: Size)
  | fleeing(refuge: Vec2, site: Size)
  | settling(site: Size)
  | watching(post: Vec2, site: Size)
  | chasing
  | leaving

// A raider returns to the fruit for as many `comebacks` as it has. `scares` counts the times that
// it has been chased off alone since it last ate its fill.
pub data Bird {
  body: Body = Body { at: vec2(0, -100) },
  doing: Doing = :away,
  comebacks: Size = 0,
  scares: Size = 0,
}

pub fn Bird.is_here(self) -> Bool { @doing is not :away }

pub fn Bird.fruit(self) -> FruitId? {
  if @doing is :feeding(fruit) { fruit } else { none }
}

// Puts it straight on the perch that it was making for.
pub fn Bird.start_in_place(edit self) {
  if @doing is :resting(perch) | :watching(perch, _) {
    @body = Body { at: perch, facing: shading.sin(perch.x * 9).sign(), perched_ticks: 1 }
  }
}
