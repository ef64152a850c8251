// Which trunk bears each joint. A limb is treated as a beam of even weight, so its leverage on a
// trunk grows with the square of its overhang.
import ./wood { Girth, Joint, Point, are_joined, is_tree }

pub const longest_reach = 1131

pub type Overhang = Int where 0 <= it <= longest_reach

pub spec fn leverage(overhang: Int) -> Int { overhang * overhang }

// The most leverage that a trunk can bear.
pub fn strength(girth: Girth) -> Int { girth * 640 }

// The longest overhang that a trunk can bear.
pub fn reach(girth: Girth) -> Overhang {
  claim leverage(result) <= strength(girth) < leverage(result + 1)

  strength(girth).isqrt()
}

// How much a piece of limb adds to the overhang. Even an upright piece counts for a little, since
// the wind leans on it.
pub fn lever(a: Point, b: Point) -> Size {
  claim result > 0 and result >= a.x - b.x and result >= b.x - a.x

  max((a.x - b.x).abs(), 18)
}

// How a joint is held up. Its weight passes to the neighbor `via`, or down its own trunk if that's
// the joint itself. `spare` is how much further a limb may overhang from here.
pub data Hold { via: Size, spare: Overhang }

// Every hold is backed by a trunk, or by a neighbor that has enough to spare.
pub spec fn is_sound(joints: [Joint], holds: [Hold?]) -> Bool {
  holds.size == joints.size and every id in 0..joints.size {
    if holds[id] is some(hold) {
      joints[id].is_standing()
        and if hold.via == id {
          joints[id].root is :trunk(girth) and hold.spare <= reach(girth)
        } else {
          are_joined(joints, id, hold.via)
            and holds[hold.via] is some(next)
            and hold.spare + lever(joints[id].at, joints[hold.via].at) <= next.spare
        }
    }
  }
}

// No joint would be held better by its own trunk, or through a neighbor.
pub spec fn is_best(joints: [Joint], holds: [Hold?]) -> Bool {
  holds.size == joints.size and every id in 0..joints.size { is_best_at(joints, holds, id) }
}

spec fn is_best_at(joints: [Joint], holds: [Hold?], id: Int) -> Bool {
  (joint, parent) = (joints[id], joints[id].parent)
  gap = lever(joint.at, joints[parent].at)
  (if joint.is_standing() and joint.root is :trunk(girth) { spare_of(holds[id]) >= reach(girth) })
    and (if id > 0 and joint.is_standing() { spare_of(holds[id]) >= spare_of(holds[parent]) - gap })
    and (if id > 0 and joints[parent].is_standing() {
      spare_of(holds[parent]) >= spare_of(holds[id]) - gap
    })
}

pub spec fn is_no_worse(holds: [Hold?], before: [Hold?]) -> Bool {
  holds.size == before.size
    and every id in 0..holds.size { spare_of(holds[id]) >= spare_of(before[id]) }
}

// It's negative for a joint that nothing holds.
pub fn spare_of(hold: Hold?) -> Int {
  if hold is some(held) { held.spare } else { -1 }
}

// Gives each joint the hold that leaves it the most to spare, or none if no trunk can bear it.
pub fn brace(joints: [Joint], edit holds: List<Hold?>) {
  proved require is_tree(joints) and is_sound(joints, holds)
  claim is_sound(joints, holds) and is_best(joints, holds)
  claim is_no_worse(holds, old holds)

  // Support spreads inward in the first sweep and outward in the second, so the next round only
  // confirms that nothing is left to improve.
  loop {
    for id in reverse 0..joints.size { _ = improve(joints, edit holds, id) }

    var has_changed = false
    for id in 0..joints.size {
      invariant has_changed or every done in 0..id { is_best_at(joints, holds, done) }

      if improve(joints, edit holds, id) { has_changed = true }
    }

    if not has_changed { return }
  }
}

// Lets a joint lean on its own trunk, and lets it and its parent lean on each other.
fn improve(joints: [Joint], edit holds: List<Hold?>, id: Size) -> Bool {
  proved require id < joints.size and is_tree(joints) and is_sound(joints, holds)
  claim is_sound(joints, holds)
  claim is_no_worse(holds, old holds)
  claim result or (holds == old holds and is_best_at(joints, holds, id))

  joint = joints[id]
  if not joint.is_standing() { return false }

  var has_changed = false
  if joint.root is :trunk(girth) and reach(girth) > spare_of(holds[id]) {
    holds[id] = Hold { via: id, spare: reach(girth) }
    has_changed = true
  }

  if id == 0 or not joints[joint.parent].is_standing() { return has_changed }
  gap = lever(joint.at, joints[joint.parent].at)
  lean(edit holds, id, joint.parent, gap) or lean(edit holds, joint.parent, id, gap) or has_changed
}

fn lean(edit holds: List<Hold?>, id: Size, via: Size, gap: Size) -> Bool {
  spare = spare_of(holds[via]) - gap
  if spare <= spare_of(holds[id]) { return false }
  holds[id] = Hold { via, spare }
  true
}
