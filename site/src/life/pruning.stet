// What can be cut, which cut someone means, and how much it would take.
import ../rules/cuts { Cut, Part, is_lost }
import ../rules/tree { Tree }
import ../rules/wood { Joint }
import ./crown { stem_top }

// Someone may point this many centimeters from what they mean to cut.
pub const widest_miss = 100

// Any standing joint outside the first trunk can be cut, and so can its root if it has one.
pub fn is_choice(joints: [Joint], cut: Cut) -> Bool {
  stem_top < cut.id < joints.size
    and joints[cut.id].is_standing()
    and (cut.part == :joint or joints[cut.id].root != :bare)
}

// The height of the lowest point of a joint, or of its root.
pub fn foot_of(joints: [Joint], cut: Cut) -> Int {
  joint = joints[cut.id]
  match (cut.part, joint.root) {
    (:root, :trunk(_)) => 0
    (:root, :hanging(length)) => joint.at.height - length
    else => joint.at.height
  }
}

// The square of the distance from a place to a joint, or to the nearest point of its root.
fn miss(joints: [Joint], cut: Cut, x: Int, height: Int) -> Int {
  at = joints[cut.id].at
  (across, up) = (at.x - x, max(max(height - at.height, foot_of(joints, cut) - height), 0))
  across * across + up * up
}

// The cut that someone means by pointing here.
pub fn choice_near(joints: [Joint], x: Int, height: Int) -> Cut? {
  // It's the nearest within a meter, if there's any, and a joint wins a tie.
  claim if result is some(cut) {
    is_choice(joints, cut) and miss(joints, cut, x, height) <= 100 * 100
  }

  claim every other: Cut {
    if is_choice(joints, other) and miss(joints, other, x, height) <= 100 * 100 {
      result is some(cut) and is_as_near(joints, cut, other, x, height)
    }
  }

  joint = nearest(joints, :joint, x, height)
  root = nearest(joints, :root, x, height) else return joint
  if joint is some(cut) and miss(joints, cut, x, height) <= miss(joints, root, x, height) {
    cut
  } else {
    root
  }
}

fn nearest(joints: [Joint], part: Part, x: Int, height: Int) -> Cut? {
  var best: Cut? = none, least = widest_miss * widest_miss + 1
  for id in 0..joints.size {
    invariant if best is some(cut) {
      cut.part == part
        and is_choice(joints, cut)
        and least == miss(joints, cut, x, height) <= 100 * 100
    } else {
      least == 100 * 100 + 1
    }

    invariant every other: Cut {
      if other.id < id and other.part == part and is_choice(joints, other) {
        least <= miss(joints, other, x, height)
      }
    }

    cut = Cut { id, part }
    if not is_choice(joints, cut) { continue }
    missed = miss(joints, cut, x, height)
    if missed < least { (best, least) = (cut, missed) }
  }

  best
}

spec fn is_as_near(joints: [Joint], cut: Cut, other: Cut, x: Int, height: Int) -> Bool {
  (own, others) = (miss(joints, cut, x, height), miss(joints, other, x, height))
  own < others or (own == others and (cut.part == :joint or other.part == :root))
}

// All the choices within a meter either side of a place, from the lowest up.
pub fn choices_over(joints: [Joint], x: Int) -> List<Cut> {
  var choices = List<Cut>()
  for id, joint in joints {
    if (joint.at.x - x).abs() > widest_miss { continue }
    for part in Part.all {
      if is_choice(joints, Cut { id, part }) { choices.push(Cut { id, part }) }
    }
  }

  choices.sorted_by(cut => foot_of(joints, cut))
}

// A cut that hasn't been made yet. `losses` says which joints it would take.
pub data Plan { cut: Cut, losses: List<Bool>, percent: Int }

// Whether a joint's root or pillar would go, if it has one.
pub fn Plan.takes_root(self, id: Size) -> Bool { id == @cut.id or @losses[id] }

// Whether it's a cut that can be made, and marks exactly the joints that it would take.
pub spec fn is_plan_for(plan: Plan, joints: [Joint]) -> Bool {
  is_choice(joints, plan.cut)
    and plan.losses.size == joints.size
    and every id, is_marked in plan.losses { is_marked == is_lost(joints, plan.cut, id) }
}

// Whether any of the first trunk would fall, which takes a grove whose text has been edited.
pub spec fn takes_first_trunk(plan: Plan) -> Bool {
  any id in 0..=stem_top { plan.losses[id] }
}

pub fn plan(tree: Tree, cut: Cut) -> Plan {
  require is_choice(tree.joints, cut)
  claim result.cut == cut and is_plan_for(result, tree.joints)

  losses = tree.losses(cut)
  Plan { cut, percent: percent_of_limbs(tree.joints, losses), losses }
}

// The share of the standing joints outside the first trunk that are marked, rounded up.
pub fn percent_of_limbs(joints: [Joint], marks: [Bool]) -> Int {
  require marks.size <= joints.size
  spec whole = range_list(0, marks.size).count(id => id > stem_top and joints[id].is_standing())
  spec part =
    range_list(0, marks.size).count(id => id > stem_top and joints[id].is_standing() and marks[id])
  claim if part == 0 { result == 0 } else { (result - 1) * whole < part * 100 <= result * whole }

  var standing = 0, marked = 0
  for id, is_marked in marks {
    if id <= stem_top or not joints[id].is_standing() { continue }
    standing += 1
    if is_marked { marked += 1 }
  }

  if marked == 0 { 0 } else { (marked * 100).ceil_div(standing) }
}
