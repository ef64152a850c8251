// The grove, its clock and the camera. It holds nothing on the GPU, so it outlives a lost one.
import ./camera { Camera }
import ./life/grove { Grove, ticks_per_second }

// `seconds` is how long the grove has lived, which the grove itself only counts in whole ticks.
pub type World { pub readonly grove: Grove, pub camera: Camera, pub readonly seconds: F64 }

pub fn World.new(seed: Int) -> World {
  seedling = Grove(seed)
  World { seconds: F64(seedling.now) / F64(ticks_per_second), grove: seedling, camera: Camera() }
}

pub fn World.ticks(self) -> F64 { @seconds * F64(ticks_per_second) }

pub fn World.advance(edit self, seconds: F64) {
  @seconds += seconds
  while F64(@grove.now + 1) <= @ticks() { @grove.tick() }
  @camera.advance(F32(seconds), F32(@grove.crown.east - @grove.crown.west) / 100)
}
