// What a cut is, and what it takes.
import ./load_path { is_supported }
import ./wood { Joint }

// A cut takes a joint along with its root, or just the root, which may hang or be a pillar.
pub type Part = joint | root

pub data Cut { id: Size, part: Part }

// The joints once the blade has gone through, and before anything falls.
pub spec fn severed(joints: [Joint], cut: Cut) -> [Joint] {
  joints.with_item_at(cut.id, Joint {
    ..joints[cut.id],
    state: if cut.part == :joint { :fallen } else { joints[cut.id].state },
    root: :bare,
  })
}

// Whether the cut takes this joint, because no trunk that's left can bear it.
pub spec fn is_lost(joints: [Joint], cut: Cut, id: Int) -> Bool {
  joints[id].is_standing() and not is_supported(severed(joints, cut), id)
}

// What the cut makes of a joint.
pub spec fn after_cut(joints: [Joint], cut: Cut, id: Int) -> Joint {
  if is_lost(joints, cut, id) { return Joint { ..joints[id], state: :fallen, root: :bare } }
  if id == cut.id { Joint { ..joints[id], root: :bare } } else { joints[id] }
}
