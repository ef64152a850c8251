// A grove as it's being played: its clock, the camera, the buttons, the pointer and the last cut.
// This file lets time pass, and the parts in world/ do what the player asks. A world holds nothing
// on the GPU, so it outlives a lost one.
import shading { Vec2 }
import ./camera { Camera }
import ./life/gardener
import ./life/grove { Event, Grove, ticks_per_second }
import ./life/last_cut { LastCut, Portion, has_lived_on, lacks_nothing }
import ./life/pruning { Plan, is_plan_for, takes_first_trunk }
import ./life/roots
import ./rules/cuts { Cut }
import ./rules/land { Ground }
import ./rules/wood { Point }

part world/pointing, world/cutting

pub type Lens = load | water

pub data Settings {
  is_paused: Bool = false,
  is_hurried: Bool = false,
  has_gardener: Bool = false,
  lens: Lens? = none,
}

// `seconds` is how long the grove has lived, which the grove itself only counts in whole ticks.
pub type World {
  pub readonly grove: Grove,
  pub readonly seconds: F64,
  pub camera: Camera,
  pub settings: Settings = Settings {},
  pub pointer: Pointer? = none,
  pub readonly is_pruning: Bool = false,
  asked: Plan? = none,
  latest_cut: LastCut? = none,
}
  // While a cut is being `asked` about, nothing can change what it would take.
  claim if @asked is some(plan) { is_plan_for(plan, @grove.tree.joints) }
  claim if @latest_cut is some(last) { has_lived_on(last, @grove.tree.joints, @grove.now) }

pub fn World.new(seed: Size) -> World { World.of(Grove(seed)) }

pub fn World.of(take grove: Grove) -> World {
  World { seconds: F64(grove.now) / F64(ticks_per_second), grove, camera: Camera() }
}

pub fn World.ticks(self) -> F64 { @seconds * F64(ticks_per_second) }

pub fn World.advance(edit self, seconds: F64) -> ignorable List<Event> {
  // Neither time nor the gardener puts a cut back.
  claim Grove.undo_cut never called

  if @is_asking() { return [] }
  if not @settings.is_paused {
    @seconds += if @settings.is_hurried { seconds * 4 } else { seconds }
  }

  var events = List<Event>()
  while F64(@grove.now + 1) <= @ticks() {
    spec earlier = @grove
    events.append(@grove.tick())
    proof if @latest_cut is some(last) { last_cut.lives_on(last, earlier, @grove) }
    if @settings.has_gardener and gardener.choose(@grove) is some(joint) {
      _ = @grove.drop_root(joint)
    }
  }

  @camera.advance(F32(seconds), F32(@grove.crown.east - @grove.crown.west) / 100)
  events
}
