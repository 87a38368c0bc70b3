// One thrush, and what it's doing.
import shading { Vec2, vec2 }
import ./flight { Body }

// Each of these includes the flight to the place where it's done.
pub type Doing = away | resting(spot: Vec2) | feeding(fruit: Size) | leaving

pub data Bird { body: Body = Body { at: vec2(0, -100) }, doing: Doing = :away }

pub fn Bird.is_here(self) -> Bool { @doing is not :away }

pub fn Bird.fruit(self) -> Size? {
  if @doing is :feeding(fruit) { fruit } else { none }
}
