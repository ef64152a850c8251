// What sound holds mean for the tree: each joint's weight has an unbroken path to a trunk that's
// strong enough for it.
import ./bearing { Hold, is_sound, lever, leverage, reach, spare_of, strength }
import ./wood { Joint, are_joined }

// Whether a trunk bears this joint, along with a limb that overhangs it by `beyond`. The trunk is
// at most `steps` joints away, through standing wood.
pub spec fn is_borne(joints: [Joint], id: Int, beyond: Int, steps: Int) -> Bool {
  decreases max(steps, 0)

  if id < 0 or id >= joints.size or not joints[id].is_standing() { return false }
  if joints[id].root is :trunk(girth) and leverage(beyond) <= strength(girth) { return true }
  steps > 0 and any next in 0..joints.size {
    are_joined(joints, id, next)
      and is_borne(joints, next, beyond + lever(joints[id].at, joints[next].at), steps - 1)
  }
}

pub proof fn held_is_borne(joints: [Joint], holds: [Hold?], id: Int, beyond: Int, steps: Int) {
  require is_sound(joints, holds) and 0 <= id < joints.size
  require 0 <= beyond <= spare_of(holds[id])
    and steps >= bearing.longest_reach - spare_of(holds[id])
  claim is_borne(joints, id, beyond, steps)
  decreases max(steps, 0)

  if holds[id] is some(hold) and hold.via != id {
    held_is_borne(
      joints,
      holds,
      hold.via,
      beyond + lever(joints[id].at, joints[hold.via].at),
      steps - 1,
    )
  }
}
