// What sound holds mean for the tree: each joint's weight has an unbroken path to a trunk that's
// strong enough for it.
import ./bearing { Hold, is_best, is_sound, lever, leverage, longest_reach, spare_of, strength }
import ./numbering { Numbering, is_part_of }
import ./wood { Joint, are_joined, is_tree, stands_for }

// Whether a trunk bears this joint, along with a limb that overhangs it by `beyond`. The trunk is
// at most `steps` joints away, through standing wood.
pub spec fn is_borne(joints: [Joint], id: Int, beyond: Int, steps: Int) -> Bool {
  decreases max(steps, 0)

  if id < 0 or id >= joints.size or not joints[id].is_standing() { return false }
  if joints[id].root is :trunk(girth) and leverage(beyond) <= strength(girth) { return true }
  steps > 0 and any next in 0..joints.size {
    are_joined(joints, id, next)
      and is_borne(joints, next, beyond + lever(joints[id].at, joints[next].at), steps - 1)
  }
}

proof fn held_is_borne(joints: [Joint], holds: [Hold?], id: Int, beyond: Int, steps: Int) {
  require is_sound(joints, holds) and 0 <= id < joints.size
  require 0 <= beyond <= spare_of(holds[id]) and steps >= longest_reach - spare_of(holds[id])
  claim is_borne(joints, id, beyond, steps)
  decreases max(steps, 0)

  if holds[id] is some(hold) and hold.via != id {
    held_is_borne(
      joints,
      holds,
      hold.via,
      beyond + lever(joints[id].at, joints[hold.via].at),
      steps - 1,
    )
  }
}

// The converse: the best holds miss no path.
proof fn borne_is_held(joints: [Joint], holds: [Hold?], id: Int, beyond: Int, steps: Int) {
  require is_tree(joints) and is_best(joints, holds)
  require beyond >= 0 and is_borne(joints, id, beyond, steps)
  claim spare_of(holds[id]) >= beyond
  decreases max(steps, 0)

  prove every next in 0..joints.size {
    further = beyond + lever(joints[id].at, joints[next].at)
    if steps > 0 and is_borne(joints, next, further, steps - 1) { spare_of(holds[next]) >= further }
  } by {
    further = beyond + lever(joints[id].at, joints[next].at)
    if steps > 0 and is_borne(joints, next, further, steps - 1) {
      borne_is_held(joints, holds, next, further, steps - 1)
    }
  }
}

// Whether any trunk bears this joint. No path can have more steps than centimeters.
pub spec fn is_supported(joints: [Joint], id: Int) -> Bool {
  is_borne(joints, id, 0, longest_reach)
}

pub proof fn held_is_supported(joints: [Joint], holds: [Hold?]) {
  require is_tree(joints) and is_sound(joints, holds) and is_best(joints, holds)
  claim every id in 0..joints.size { is_supported(joints, id) == (holds[id] is not none) } by {
    if holds[id] is not none { held_is_borne(joints, holds, id, 0, longest_reach) }
    if is_supported(joints, id) { borne_is_held(joints, holds, id, 0, longest_reach) }
  }
}

// Supported wood relies only on other supported wood, so it doesn't matter what else falls.
pub proof fn stays_supported(before: [Joint], after: [Joint]) {
  require keeps_supported_wood(before, after)
  claim every id in 0..before.size {
    if is_supported(before, id) { is_supported(after, id) }
  } by {
    stays_borne(before, after, id, 0, longest_reach)
  }
}

pub spec fn keeps_supported_wood(before: [Joint], after: [Joint]) -> Bool {
  before.size <= after.size and every id in 0..before.size {
    if is_supported(before, id) {
      stands_for(after[id], before[id]) and after[id].parent == before[id].parent
    }
  }
}

proof fn stays_borne(before: [Joint], after: [Joint], id: Int, beyond: Int, steps: Int) {
  require keeps_supported_wood(before, after)
  require beyond >= 0 and steps <= longest_reach and is_borne(before, id, beyond, steps)
  claim is_borne(after, id, beyond, steps)
  decreases max(steps, 0)

  bears_less(before, id, beyond, steps, 0, longest_reach)
  prove every next in 0..before.size {
    further = beyond + lever(before[id].at, before[next].at)
    if steps > 0 and is_borne(before, next, further, steps - 1) {
      is_supported(before, next) and is_borne(after, next, further, steps - 1)
    }
  } by {
    further = beyond + lever(before[id].at, before[next].at)
    if steps > 0 and is_borne(before, next, further, steps - 1) {
      bears_less(before, next, further, steps - 1, 0, longest_reach)
      stays_borne(before, after, next, further, steps - 1)
    }
  }
}

// Adding wood takes no support away, though it changes the joints' numbers.
pub proof fn stays_supported_within(small: [Joint], large: [Joint], numbers: Numbering) {
  require is_part_of(small, large, numbers)
  claim every id in 0..small.size {
    if is_supported(small, id) { is_supported(large, numbers.old_ids[id]) }
  } by {
    stays_borne_within(small, large, numbers, id, 0, longest_reach)
  }
}

proof fn stays_borne_within(
  small: [Joint],
  large: [Joint],
  numbers: Numbering,
  id: Int,
  beyond: Int,
  steps: Int,
) {
  require is_part_of(small, large, numbers) and is_borne(small, id, beyond, steps)
  claim is_borne(large, numbers.old_ids[id], beyond, steps)
  decreases max(steps, 0)

  prove every next in 0..small.size {
    further = beyond + lever(small[id].at, small[next].at)
    if steps > 0 and is_borne(small, next, further, steps - 1) {
      is_borne(large, numbers.old_ids[next], further, steps - 1)
    }
  } by {
    further = beyond + lever(small[id].at, small[next].at)
    if steps > 0 and is_borne(small, next, further, steps - 1) {
      stays_borne_within(small, large, numbers, next, further, steps - 1)
    }
  }
}

proof fn bears_less(joints: [Joint], id: Int, beyond: Int, steps: Int, less: Int, more_steps: Int) {
  require is_borne(joints, id, beyond, steps) and 0 <= less <= beyond and more_steps >= steps
  claim is_borne(joints, id, less, more_steps)
  decreases max(steps, 0)

  prove every next in 0..joints.size {
    gap = lever(joints[id].at, joints[next].at)
    if steps > 0 and is_borne(joints, next, beyond + gap, steps - 1) {
      is_borne(joints, next, less + gap, more_steps - 1)
    }
  } by {
    gap = lever(joints[id].at, joints[next].at)
    if steps > 0 and is_borne(joints, next, beyond + gap, steps - 1) {
      bears_less(joints, next, beyond + gap, steps - 1, less + gap, more_steps - 1)
    }
  }
}
