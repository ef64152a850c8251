// What a banyan is made of: joints, each of which grew from an earlier one. Lengths are in
// centimeters.
import ./land { Place }

pub const top = 1600
pub const thinnest = 30
pub const thickest = 2000

pub type Height = Int where 0 <= it <= top

// A trunk's width, in millimeters.
pub type Girth = Int where 0 <= it <= thickest

pub data Point { x: Place, height: Height }

// Dead wood still bears weight, but carries no water. Fallen wood does neither, and only stays in
// the list so that the other joints keep their numbers. Most of what's cut away leaves the list.
pub type State = living | dead | fallen

// What goes down from a joint. A root that has reached soil is a trunk.
pub type Root = bare | hanging(length: Height) | trunk(girth: Girth)

// A joint and the piece of limb that leads to it from `parent`. Joint 0 is the foot of the first
// trunk, and is its own parent.
pub data Joint { at: Point, parent: Size, state: State = :living, root: Root = :bare }

pub fn Joint.is_standing(self) -> Bool { @state != :fallen }

pub fn Joint.is_living(self) -> Bool { @state == :living }

pub fn Joint.has_trunk(self) -> Bool { @is_standing() and @root is :trunk(_) }

pub fn Joint.has_hanging_root(self) -> Bool { @is_standing() and @root is :hanging(_) }

// Parents come before their children, so the joints have no loops.
pub spec fn is_tree(joints: [Joint]) -> Bool {
  every id in 0..joints.size { joints[id].parent < max(id, 1) }
}

pub spec fn are_joined(joints: [Joint], a: Int, b: Int) -> Bool {
  0 <= a < joints.size
    and 0 <= b < joints.size
    and (if a < b { joints[b].parent == a } else { b < a and joints[a].parent == b })
}

// Whether every joint in `before` is still in its place, and every trunk is at least as wide.
pub spec fn keeps_frame(before: [Joint], after: [Joint]) -> Bool {
  before.size <= after.size and every id in 0..before.size {
    after[id].at == before[id].at
      and after[id].parent == before[id].parent
      and (if before[id].root is :trunk(was) { after[id].root is :trunk(girth) and girth >= was })
  }
}

// The same, and none of those joints has died, fallen or come back to life.
pub spec fn has_only_grown(before: [Joint], after: [Joint]) -> Bool {
  keeps_frame(before, after) and every id in 0..before.size { after[id].state == before[id].state }
}

// Whether a joint stands in another's place, with a trunk that's at least as wide if that had one.
pub spec fn stands_for(joint: Joint, other: Joint) -> Bool {
  joint.is_standing()
    and joint.at == other.at
    and (if other.root is :trunk(was) { joint.root is :trunk(girth) and girth >= was })
}
