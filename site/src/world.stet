// The grove, its clock and the camera. It holds nothing on the GPU, so it outlives a lost one.
import shading { Vec2 }
import ./camera { Camera }
import ./life/gardener
import ./life/grove { Event, Grove, ticks_per_second }
import ./life/roots
import ./rules/land { Ground }
import ./rules/wood { Point }

pub type Lens = load | water

pub data Settings {
  is_paused: Bool = false,
  is_hurried: Bool = false,
  has_gardener: Bool = false,
  lens: Lens? = none,
}

// A mouse or a finger is `at` a place, which runs from (0, 0) to (1, 1) across the window. The keys
// point at a height in the middle of the window, and slide the land under it.
pub type Pointer = at(Vec2) | keys(height: Int)

// `seconds` is how long the grove has lived, which the grove itself only counts in whole ticks.
pub type World {
  pub readonly grove: Grove,
  pub readonly seconds: F64,
  pub camera: Camera,
  pub settings: Settings = Settings {},
  pub pointer: Pointer? = none,
}

// The joint that a root would drop from, and what it would land on.
pub data Aim { joint: Size, at: Point, ground: Ground }

pub fn World.new(seed: Size) -> World { World.of(Grove(seed)) }

pub fn World.of(take grove: Grove) -> World {
  World { seconds: F64(grove.now) / F64(ticks_per_second), grove, camera: Camera() }
}

pub fn World.ticks(self) -> F64 { @seconds * F64(ticks_per_second) }

pub fn World.advance(edit self, seconds: F64) -> ignorable List<Event> {
  if not @settings.is_paused {
    @seconds += if @settings.is_hurried { seconds * 4 } else { seconds }
  }

  var events = List<Event>()
  while F64(@grove.now + 1) <= @ticks() {
    events.append(@grove.tick())
    if @settings.has_gardener and gardener.choose(@grove) is some(joint) {
      _ = @grove.drop_root(joint)
    }
  }

  @camera.advance(F32(seconds), F32(@grove.crown.east - @grove.crown.west) / 100)
  events
}

pub fn World.aim(self) -> Aim? {
  (x, height) = try @pointed_place()
  joint = try roots.site_near(@grove.tree.joints, x, height)
  at = @grove.tree.joints[joint].at
  Aim { joint, at, ground: land.ground_at(at.x) }
}

// How far east and how high, in centimeters.
fn World.pointed_place(self) -> (Int, Int)? {
  match try @pointer {
    :at(uv) => {
      place = @camera.place_under(uv) * 100
      (try place.x.round().to_int(), try (-place.y).round().to_int())
    }
    :keys(height) => (try (@camera.x * 100).round().to_int(), height)
  }
}

pub type Climb = stay | up | down

// The keys start at the ground, and climb from one limb to the next.
pub fn World.aim_by_keys(edit self, climb: Climb) {
  if @pointer is not some(:keys(_)) { @pointer = :keys(0) }
  (x, height) = @pointed_place() else return
  chosen = if @aim() is some(aim) { Int(aim.at.height) } else { height }
  levels = roots.levels_over(@grove.tree.joints, x)
  @pointer = :keys(match climb {
    :stay => height
    :up => levels.first_where(level => level > chosen) else height
    :down => levels.last_where(level => level < chosen) else 0
  })
}

pub fn World.drop_root(edit self) {
  if @aim() is some(aim) { _ = @grove.drop_root(aim.joint) }
}
