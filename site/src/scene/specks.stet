// Small things that show what the birds are doing: crumbs, feathers, puffs of snow and the streak
// of a chase. Crumbs stay where they fall for a while, so the snow records each feast.
import gpu
import graphics { RenderPass }
import shading { Quad, Rgb, Vec2, direction, sin, smoothstep, srgb, vec2, white }
import ./light { Light }
import ./racks
import ./shapes
import ./territories
import ../rules/ledger { FruitId }
import ../world/calendar { tick_seconds }
import ../world/dice { Dice }
import ../world/orchard { place_of }
import ../world/village
import ../world/world { World }

const pulp = srgb(0xf5821f)
const down = srgb(0x7a5a44)

// `weight` is how fast it would fall, and `age` and `lifetime` are in seconds. It stops at
// `ground`.
pub data Speck {
  at: Vec2,
  velocity: Vec2 = Vec2.zero(),
  radii: Vec2,
  color: Rgb,
  weight: F32 = 0,
  ground: F32 = village.height,
  age: F32 = 0,
  lifetime: F32,
}

// Specks have dice of their own, so that drawing them can't change the winter.
pub type Specks {
  pub readonly specks: List<Speck> = [],
  dice: Dice,
  sites_seen: Size = village.plots.size,
}

pub fn Specks.new() -> Specks { Specks { dice: Dice(1) } }

pub fn Specks.follow(edit self, world: World) {
  for event in world.events {
    match event {
      :bit(fruit) => @drop_crumbs(world, fruit)
      :frightened(bird) => @ruffle(world.birds[bird].body.at)
      else => {}
    }
  }

  for site in @sites_seen..world.orchard.sites.size {
    // A string can be taken down in the tick in which it was hung.
    if world.is_standing(site) { @puff(place_of(world.orchard.sites[site].center), 50, 22) }
  }

  @sites_seen = world.orchard.sites.size
  @streak_chases(world)
  for edit speck in @specks { speck.drift() }
  @specks.retain(speck => speck.age < speck.lifetime)
}

fn Specks.drop_crumbs(edit self, world: World, index: FruitId) {
  fruit = world.ledger.fruit[index]
  center = place_of(world.orchard.sites[fruit.site].center)
  below = village.plots.get(fruit.site)?.foot.y else racks.ground_under(center)
  for lifetime in [F32(0.6), 0.9, 30] {
    @specks.push(Speck {
      at: fruit.stalk + vec2(0, 0.8),
      velocity: @dice.within(7) - vec2(0, 4),
      radii: vec2(0.26, 0.19) * @dice.between(0.7, 1.2),
      color: pulp,
      weight: 26,
      ground: below + @dice.between(-1.5, 4.5),
      lifetime,
    })
  }
}

fn Specks.ruffle(edit self, at: Vec2) {
  @puff(at, 9, 11)
  for _ in 0..3 {
    velocity = @dice.within(12)
    @specks.push(Speck {
      at,
      velocity,
      radii: vec2(0.55, 0.17),
      color: down,
      weight: 3,
      lifetime: 2.5,
    })
  }
}

fn Specks.puff(edit self, at: Vec2, count: Size, speed: F32) {
  for _ in 0..count {
    radii = vec2(1, 1) * @dice.between(0.2, 0.55)
    velocity = @dice.within(speed)
    @specks.push(Speck { at, velocity, radii, color: white * 1.1, weight: 7, lifetime: 1.1 })
  }
}

fn Specks.streak_chases(edit self, world: World) {
  for owner, held in world.claims.held {
    if held.quarry is none { continue }
    color = srgb(territories.dye_of(held.staked_site))
    at = world.birds[owner].body.at - vec2(0, 1.5)
    @specks.push(Speck { at, radii: vec2(0.6, 0.6), color, lifetime: 0.55 })
  }
}

fn Speck.drift(edit self) {
  @age += tick_seconds
  if @at.y >= @ground { return }
  @velocity = @velocity.mix(vec2(0, @weight), tick_seconds * 2.5)
  @at += @velocity * tick_seconds
}

pub fn Specks.draw(self, edit pass: RenderPass, light: Light) {
  pass.draw_quads(
    gpu.Buffer.of(@specks),
    :alpha,
    speck => Quad.square(speck.at, speck.radii.x + light.pixel),
    (pixel, speck) => {
      // It rocks as it falls, and shrinks away at the end of its life.
      tilt = direction(sin(speck.at.y * 1.5) * 0.7)
      size = smoothstep(1.05, 0.2, speck.age / speck.lifetime)
      outside = shapes.ellipse((pixel.position_2d() - speck.at).rotate(tilt), speck.radii * size)
      light.on_bright(speck.color).with_alpha(light.cover(outside) * 0.85)
    },
  )
}
