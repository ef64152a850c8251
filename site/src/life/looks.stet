// How stout the limbs look. No rule depends on this.
import shading { noise, saturate, vec2 }
import ../rules/wood { Point }
import ./grove { Grove }

// A new joint takes this many ticks to count in full, so the limbs thicken smoothly.
const filling_out = 40

// For each joint, the count of joints from there outward. `now` is in ticks.
pub fn masses(grove: Grove, now: F64) -> List<F32> {
  var all = grove.histories.map(history => saturate(F32(now - F64(history.born)) / filling_out))
  for id in reverse 1..all.size { all[grove.tree.joints[id].parent] += all[id] }
  all
}

// Whether a limb parted from its parent when the first trunk fell. It then tapers to a splinter.
pub fn is_broken(grove: Grove, id: Size) -> Bool {
  joints = grove.tree.joints
  joints[id].is_standing() != joints[joints[id].parent].is_standing()
}

// Each joint's radius, in meters. `unrotted` is how much is left of the wood that has fallen.
pub fn radii(grove: Grove, joint_masses: [F32], unrotted: F32) -> List<F32> {
  var all = List<F32>()
  for id, joint in grove.tree.joints {
    full = radius_for(joint_masses[id], joint.at) * (if joint.is_standing() { 1 } else { unrotted })
    behind = if id == 0 { full } else if is_broken(grove, id) { 0 } else { all[joint.parent] }
    all.push(min(full, behind + 0.06))
  }

  all
}

// A long limb swells and narrows along the way.
fn radius_for(mass: F32, at: Point) -> F32 {
  swell = noise(vec2(F32(at.x), -F32(at.height)) / 100 * 0.45)
  0.006 + (0.22 + swell * 0.26) * (mass / (mass + 45)).pow(0.8)
}
