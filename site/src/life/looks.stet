// How stout the limbs look, which no rule depends on, and which a cut mustn't change.
import shading { noise, saturate, vec2 }
import ../rules/wood { Joint, Point }
import ./grove { Grove }
import ./past { History, Snapshot }

// A new joint takes this many ticks to count in full, so the limbs thicken smoothly.
const filling_out = 40

// What to remember of each joint, before a cut takes the `losses`.
pub fn before_cut(grove: Grove, losses: [Bool]) -> List<Snapshot> {
  claim result.size == grove.tree.joints.size

  joint_masses = masses(grove, F64(grove.now))
  joint_radii = radii(grove, joint_masses, 1)
  List.filled_by(grove.tree.joints.size, id => Snapshot {
    number: u16(grove.histories[id].number(id)),
    mass: u32((joint_masses[id] * filling_out).round().to_int_clamped(0, u32.max_value())),
    cut_radius: if losses[id] or is_cut_away(grove.tree.joints[id], grove.histories[id]) {
      u16((joint_radii[id] * 1000).round().to_int_clamped(0, u16.max_value()))
    } else {
      none
    },
  })
}

pub fn is_cut_away(joint: Joint, history: History) -> Bool {
  cut_radius_of(joint, history) is not none
}

fn cut_radius_of(joint: Joint, history: History) -> F32? {
  if joint.is_standing() { return none }
  F32(try (try history.at_last_cut).cut_radius) / 1000
}

// For each joint, the count of joints from there outward. A limb that has been pruned keeps the
// mass that it had, until it outgrows that. `now` is in ticks.
pub fn masses(grove: Grove, now: F64) -> List<F32> {
  var all = grove.histories.map(history => saturate(F32(now - F64(history.born)) / filling_out))
  for id in reverse 0..all.size {
    (joint, history) = (grove.tree.joints[id], grove.histories[id])
    if history.at_last_cut is some(then) { all[id] = max(all[id], F32(then.mass) / filling_out) }
    if id > 0 and not is_cut_away(joint, history) { all[joint.parent] += all[id] }
  }

  all
}

// Whether a limb parted from its parent when the first trunk fell. It then tapers to a splinter.
pub fn is_broken(grove: Grove, id: Size) -> Bool {
  fell_with_trunk(grove, id) != fell_with_trunk(grove, grove.tree.joints[id].parent)
}

fn fell_with_trunk(grove: Grove, id: Size) -> Bool {
  joint = grove.tree.joints[id]
  not joint.is_standing() and not is_cut_away(joint, grove.histories[id])
}

// Each joint's radius, in meters. `unrotted` is how much is left of the wood that has fallen.
pub fn radii(grove: Grove, joint_masses: [F32], unrotted: F32) -> List<F32> {
  var all = List<F32>()
  for id, joint in grove.tree.joints {
    full = radius_for(joint_masses[id], joint.at) * (if joint.is_standing() { 1 } else { unrotted })
    behind = if id == 0 { full } else if is_broken(grove, id) { 0 } else { all[joint.parent] }
    all.push(cut_radius_of(joint, grove.histories[id]) else min(full, behind + 0.06))
  }

  all
}

// A long limb swells and narrows along the way.
fn radius_for(mass: F32, at: Point) -> F32 {
  swell = noise(vec2(F32(at.x), -F32(at.height)) / 100 * 0.45)
  0.006 + (0.22 + swell * 0.26) * (mass / (mass + 45)).pow(0.8)
}
