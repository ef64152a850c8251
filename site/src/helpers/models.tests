// The slow model that the tests of cutting and of putting back share. It has its own copy of the
// rules and their figures, so that one slip can't change both it and the code that it checks.
import ../rules/cuts { Cut }
import ../rules/wood { Joint }
import ./trees { neighbors }

// Walks out from each trunk that's left, and spares whatever it can bear.
pub fn survivors(joints: [Joint], cut: Cut) -> List<Bool> {
  var spared = List.filled(joints.size, false)
  for id, joint in joints {
    if id != cut.id and joint.root is :trunk(girth) {
      spare(joints, cut, id, id, 0, girth, edit spared)
    }
  }

  spared
}

fn spare(
  joints: [Joint],
  cut: Cut,
  id: Int,
  from: Int,
  overhang: Int,
  girth: Int,
  edit spared: List<Bool>,
) {
  is_gone = joints[id].state == :fallen or (id == cut.id and cut.part == :joint)
  if is_gone or overhang * overhang > girth * 640 { return }
  spared[id] = true
  for next in neighbors(joints, id) {
    step = max((joints[next].at.x - joints[id].at.x).abs(), 18)
    if next != from {
      spare(joints, cut, next, id, overhang + step, girth, edit spared)
    }
  }
}
