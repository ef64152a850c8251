// Marks that show which limbs are waiting, where a root would go, and what a cut would take.
import shading { Vec2, fract, vec2 }
import ../life/grove { Grove }
import ../life/looks
import ../life/pruning { Plan, foot_of }
import ../rules/cuts { Cut }
import ../rules/land { surface_height }
import ../world { Aim }
import ./figure { place_of }
import ./lenses { spot_of }
import ./sketch { Sketch, Spot }

const amber = 0xffc23d

// Nothing else in the picture or the lenses is near this color.
const violet = 0xc030ff

// Marks grow as the camera steps back, so that they can still be seen.
fn mark_size(pen: Sketch) -> F32 { 0.4 + pen.light.view.size.y / 26 }

pub fn add_waiting_tips(edit pen: Sketch, grove: Grove) {
  pulse = fract(pen.light.time * 0.7)
  for tip in grove.straining_tips() {
    pen.begin_bright(place_of(tip), size: mark_size(pen))
    pen.glow((0, 0), 0.8, amber, 0.8)
    pen.dot((0, 0), 0.17, 0x3a2408)
    pen.dot((0, 0), 0.13, amber)
    pen.opacity = 1 - pulse
    pen.ring((0, 0), (0.2 + pulse * 0.4, 0.2 + pulse * 0.4), amber)
  }
}

// A dashed plumb line, which ends in a ring on soil and in a cross anywhere else.
pub fn add_aim(edit pen: Sketch, aim: Aim, can_drop: Bool) {
  (top, size) = (place_of(aim.at), mark_size(pen))
  bottom = vec2(top.x, -F32(surface_height(aim.ground)) / 100)
  color: u32 = if aim.ground == :soil { 0xffffff } else { 0xff4530 }
  pen.begin_bright(bottom, size: size)
  pen.opacity = if can_drop { 1 } else { 0.35 }
  height = (bottom.y - top.y) / size
  for k in 1..(height / 0.3).to_int_clamped(1, 200) {
    pen.line((0, F32(k) * 0.3), (0, F32(k) * 0.3 + 0.13), 0.022, color)
  }

  pen.ring((0, height), (0.2, 0.2), color)
  if aim.ground == :soil {
    pen.ring((0, 0), (0.5, 0.17), color)
    pen.oval((0, 0), (0.2, 0.07), color)
  } else {
    pen.line((-0.18, -0.18), (0.18, 0.18), 0.05, color)
    pen.line((-0.18, 0.18), (0.18, -0.18), 0.05, color)
  }
}

// Each limb, root and pillar that would go is traced, and a ring shows where the blade would be.
pub fn add_plan(edit pen: Sketch, grove: Grove, plan: Plan) {
  (joints, size) = (grove.tree.joints, mark_size(pen))
  var lines = List<(Spot, Spot)>()
  for id, joint in joints {
    if plan.losses[id] {
      from = if looks.is_broken(grove, id) { joint } else { joints[joint.parent] }
      lines.push((spot_of(from), spot_of(joint)))
    }

    if joint.root != :bare and plan.takes_root(id) {
      foot = F32(foot_of(joints, Cut { id, part: :root })) / 100
      lines.push((spot_of(joint), (spot_of(joint).0, foot)))
    }
  }

  pen.begin_bright(Vec2.zero())
  for (from, to) in lines { pen.line(from, to, size * 0.1, 0x200830) }
  for (from, to) in lines { pen.line(from, to, size * 0.065, violet) }

  (x, top) = spot_of(joints[plan.cut.id])
  middle = (x, (top + F32(foot_of(joints, plan.cut)) / 100) / 2)
  pen.dot(middle, size * 0.13, violet)
  pen.ring(middle, (size * 0.3, size * 0.3), 0xffffff)
}
