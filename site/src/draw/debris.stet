// The wood that a cut took, as it comes down. It's only a picture, and has a clock of its own, so
// it falls while the grove is paused and is never kept.
import shading { Camera2d, Vec2, noise, smoothstep, vec2 }
import ../life/pruning { Plan }
import ../world { World }
import ./banyan { Banyan }
import ./light { Light }

// In seconds.
const lifetime = 2.6

pub type Debris { pub readonly wood: Banyan, age: F32 = 0.0 }

// Call it just before the cut is made.
pub fn Debris.new(world: World, plan: Plan) -> Debris {
  whole_land = Camera2d { top_left: vec2(-100, -100), size: vec2(200, 200) }
  light = Light(world.seconds, whole_land, 0.05)
  Debris { wood: Banyan(world.grove, world.ticks(), light, only: plan) }
}

pub fn advance(edit all: List<Debris>, seconds: F32) {
  for edit debris in all { debris.age += seconds }
  all.retain(debris => debris.age < lifetime)
}

// Where a point of the wood has got to. All of it ends in a low heap.
pub fn Debris.dropped(self, at: Vec2) -> Vec2 {
  heap = at.y * 0.05 + 0.2 - noise(at * 0.6) * 0.5
  y = min(at.y + 4.4 * @age * @age, max(heap, at.y))
  vec2(at.x + (y - at.y) * (noise(at * 0.4) - 0.5) * 0.4, y)
}

// How much of it hasn't yet faded away.
pub fn Debris.remaining(self) -> F32 { smoothstep(lifetime + 0.1, 1.6, @age) }
