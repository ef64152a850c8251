// A gardener, who chooses roots for someone who would rather watch. It plays by the same rules.
import shading { random }
import ../rules/land { ground_at }
import ../rules/wood { Joint }
import ./crown { stem_top }
import ./grove { Grove }

// Call it at every tick. It only acts now and then.
pub fn choose(grove: Grove) -> Size? {
  if grove.now % 15 != 0 { return none }
  for tip in grove.crown.straining(grove.tree) {
    if prop_for(grove.tree.joints, tip) is some(joint) { return joint }

    // A leader that's walking back over cleared land leans on wood that it didn't grow from.
    if not grove.has_been_cut() { continue }
    footing = grove.tree.footing(tip) else continue
    if footing != tip and is_free(grove.tree.joints, footing) { return footing }
  }

  // It keeps one root in hand for the leaders.
  if grove.roots.ready() < 2 or grove.year() < 30 { return none }
  if grove.now % 150 == 0 or not grove.at_risk.is_empty() { infill(grove) } else { none }
}

// A leader gets a root every few meters, and one on the last soil before an obstacle.
fn prop_for(joints: [Joint], tip: Size) -> Size? {
  var id = tip
  while id > stem_top and ground_at(joints[id].at.x) != :soil { id = joints[id].parent }
  if is_free(joints, id) and (id != tip or is_clear(joints, id, 240)) { id } else { none }
}

// Some joint with bare soil under it. While the first trunk is failing, it's one that's at risk.
fn infill(grove: Grove) -> Size? {
  joints = grove.tree.joints
  for attempt in 0..40 {
    id = (random(grove.now * 40 + attempt) * F32(joints.size)).to_int_clamped(0, joints.size - 1)
    is_needed = grove.at_risk.is_empty() or grove.at_risk[id]
    has_room =
      not joints.any(other => has_root(other) and (other.at.x - joints[id].at.x).abs() < 95)
    if is_needed and has_room and is_free(joints, id) and joints[id].at.height < 750 { return id }
  }

  none
}

fn is_free(joints: [Joint], id: Size) -> Bool {
  id > stem_top
    and joints[id].is_living()
    and joints[id].root == :bare
    and ground_at(joints[id].at.x) == :soil
}

// Whether the limb has no root for this far behind a joint.
fn is_clear(joints: [Joint], tip: Size, distance: Int) -> Bool {
  var id = tip
  while (joints[id].at.x - joints[tip].at.x).abs() < distance and joints[id].is_standing() {
    if has_root(joints[id]) { return false }
    id = joints[id].parent
  }

  true
}

fn has_root(joint: Joint) -> Bool { joint.has_trunk() or joint.has_hanging_root() }
