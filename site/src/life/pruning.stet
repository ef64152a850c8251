// What can be cut, and how much a cut would take.
import ../rules/cuts { Cut, is_lost }
import ../rules/tree { Tree }
import ../rules/wood { Joint }
import ./crown { stem_top }

// Any standing joint outside the first trunk can be cut, and so can its root if it has one.
pub fn is_choice(joints: [Joint], cut: Cut) -> Bool {
  stem_top < cut.id < joints.size
    and joints[cut.id].is_standing()
    and (cut.part == :joint or joints[cut.id].root != :bare)
}

// A cut that hasn't been made yet. `losses` says which joints it would take.
pub data Plan { cut: Cut, losses: List<Bool>, percent: Int }

pub fn plan(tree: Tree, cut: Cut) -> Plan {
  require is_choice(tree.joints, cut)
  claim result.cut == cut and result.losses.size == tree.joints.size
  claim every id, is_marked in result.losses { is_marked == is_lost(tree.joints, cut, id) }

  losses = tree.losses(cut)
  Plan { cut, percent: percent_of_limbs(tree.joints, losses), losses }
}

// The share of the standing joints outside the first trunk that are marked, rounded up.
pub fn percent_of_limbs(joints: [Joint], marks: [Bool]) -> Int {
  var standing = 0, marked = 0
  for id, is_marked in marks {
    if id <= stem_top or not joints[id].is_standing() { continue }
    standing += 1
    if is_marked { marked += 1 }
  }

  if marked == 0 { 0 } else { (marked * 100).ceil_div(standing) }
}
