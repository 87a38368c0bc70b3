// How a thrush gets about.
import shading { Vec2, vec2 }
import ./calendar { tick_seconds }

// These are in units a second.
pub const cruising_speed: F32 = 30
pub const darting_speed: F32 = 36

// `at` is where its feet are. `facing` is 1.0 for right and -1.0 for left, and `wingbeat` is the
// angle that the wings have reached in their cycle. `perched_ticks` is 0 while it's in the air.
pub data Body {
  at: Vec2,
  velocity: Vec2 = Vec2.zero(),
  facing: F32 = 1,
  wingbeat: F32 = 0,
  perched_ticks: Size = 0,
}

pub fn Body.is_perched(self) -> Bool { @perched_ticks > 0 }

pub fn Body.distance_to(self, place: Vec2) -> F32 { (place - @at).length() }

// Flies toward a place without stopping there. The higher `agility` is, the tighter it turns.
pub fn Body.steer(edit self, goal: Vec2, speed: F32, agility: F32) {
  // It springs off its perch.
  if @is_perched() { (@velocity, @perched_ticks) = (vec2(0, -9), 0) }

  wanted = (goal - @at).normalize_or_zero() * speed
  @velocity = @velocity.mix(wanted, agility * tick_seconds)
  @at += @velocity * tick_seconds
  @wingbeat =
    (@wingbeat + (24 + (wanted - @velocity).length() * 0.5) * tick_seconds).floor_mod(6.2832)
  if @velocity.x.abs() > 2 { @facing = @velocity.x.sign() }
}

// Flies to a perch in an arc, lands on it, and then stays there.
pub fn Body.settle_on(edit self, perch: Vec2) {
  distance = @distance_to(perch)
  if distance < 0.35 {
    (@at, @velocity) = (perch, Vec2.zero())
    @perched_ticks += 1
    return
  }

  above = perch - vec2(0, min(distance * 0.22, 9))
  @steer(above, min(cruising_speed, 5 + distance * 3.2), 3 + 22 / (distance + 1))
}
