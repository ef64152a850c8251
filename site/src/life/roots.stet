// Hanging roots, from where they drop to how they thicken into pillars.
import json { Json }
import shading { random }
import ../rules/land { Ground }
import ../rules/numbering { Numbering }
import ../rules/tree { Tree, is_well_rooted }
import ../rules/wood { Girth, Height, Joint, has_only_grown }
import ./crown { stem_top }
import ./past { History }

pub const most_hanging = 3

// In centimeters for each tick.
pub const descent = 9

// A root that finds no soil withers after this many ticks.
pub const patience = 50

pub const stoutest_pillar = 1100

// Someone may point this many centimeters to the side of the joint that they mean.
const widest_miss = 150

pub type Wait = Int where 0 <= it <= patience

pub data Hanging { joint: Size, blocked_for: Wait = 0 }

pub type Outcome = rooted(joint: Size) | blocked(by: Ground)

pub type Roots { pub readonly hanging: List<Hanging> = [] }
  claim @hanging.size <= most_hanging

pub Roots is Json

// Whether every root that hangs from the tree is listed. One that wasn't would hang for ever.
pub spec fn lists_all(hanging: [Hanging], joints: [Joint]) -> Bool {
  every id in 0..joints.size {
    if joints[id].root is :hanging(_) {
      any root in hanging { root.joint == id }
    }
  }
}

// Whether each entry is a different root that really hangs. Any other would use up one of the
// three.
pub spec fn lists_only(hanging: [Hanging], joints: [Joint]) -> Bool {
  every k, root in hanging {
    root.joint < joints.size
      and joints[root.joint].root is :hanging(_)
      and every earlier in 0..k { hanging[earlier].joint != root.joint }
  }
}

spec fn are_distinct(hanging: [Hanging]) -> Bool {
  every k, root in hanging {
    every earlier in 0..k { hanging[earlier].joint != root.joint }
  }
}

pub spec fn has_no_new_roots(before: [Joint], after: [Joint]) -> Bool {
  every id, joint in after {
    joint.root == :bare or (id < before.size and before[id].root != :bare)
  }
}

pub fn Roots.new() -> Roots { Roots {} }

pub fn Roots.ready(self) -> Int { most_hanging - @hanging.size }

spec fn can_take_root(joints: [Joint], id: Int) -> Bool {
  id > stem_top and joints[id].state == :living and joints[id].root == :bare
}

pub spec fn can_drop(roots: Roots, joints: [Joint], id: Int) -> Bool {
  roots.hanging.size < most_hanging and can_take_root(joints, id)
}

pub fn Roots.drop(edit self, edit tree: Tree, joint: Size) -> Bool {
  claim result == can_drop(old self, old tree.joints, joint)
  claim if result {
    tree.joints[joint].root == :hanging(0)
  } else {
    tree == old tree and self == old self
  }

  if @ready() == 0 or joint <= stem_top or not tree.drop_root(joint) { return false }
  @hanging.push(Hanging { joint })
  true
}

// Returns what the roots have just met.
pub fn Roots.lower(edit self, edit tree: Tree) -> List<Outcome> {
  proved require lists_all(@hanging, tree.joints) and lists_only(@hanging, tree.joints)
  claim lists_all(@hanging, tree.joints) and lists_only(@hanging, tree.joints)
  claim has_only_grown(old tree.joints, tree.joints) and tree.joints.size == old tree.joints.size
  claim has_no_new_roots(old tree.joints, tree.joints)

  var outcomes = List<Outcome>()
  for done, root in @hanging.take() {
    invariant @hanging.size <= done and lists_all(@hanging + (old @hanging)[done..], tree.joints)
    invariant lists_only(@hanging + (old @hanging)[done..], tree.joints)

    joint = tree.joints[root.joint]
    if not joint.is_living() or root.blocked_for == patience {
      tree.shed_root(root.joint)
      continue
    }

    match tree.lower_root(root.joint, descent) {
      :in_air => @hanging.push(root)
      :rooted => outcomes.push(:rooted(root.joint))
      :blocked => {
        if root.blocked_for == 0 { outcomes.push(:blocked(land.ground_at(joint.at.x))) }
        @hanging.push(Hanging { ..root, blocked_for: root.blocked_for + 1 })
      }
    }
  }

  outcomes
}

// After a cut, each root that it took is ready again.
pub fn Roots.recount(edit self, joints: [Joint]) {
  proved require lists_all(@hanging, joints) and are_distinct(@hanging)
  claim lists_all(@hanging, joints) and lists_only(@hanging, joints)

  @hanging.retain(root => joints[root.joint].root is :hanging(_))
}

// A root that was cut hangs again, unless it would be a fourth, or its joint has died or has a new
// root that has grown as far.
pub fn Roots.rehang(edit self, edit tree: Tree, root: Hanging, length: Height) {
  require root.joint < tree.joints.size
  proved require is_well_rooted(Joint { ..tree.joints[root.joint], root: :hanging(length) })
  proved require lists_all(@hanging, tree.joints) and lists_only(@hanging, tree.joints)
  claim lists_all(@hanging, tree.joints) and lists_only(@hanging, tree.joints)
  spec was = (old tree.joints)[root.joint]
  spec has_room = if was.root is :hanging(newer) {
    newer < length
  } else {
    was.root == :bare and old @hanging.size < most_hanging
  }

  claim tree.joints
    == if was.is_living() and has_room {
      (old tree.joints).with_item_at(root.joint, Joint { ..was, root: :hanging(length) })
    } else {
      old tree.joints
    }

  joint = tree.joints[root.joint]
  if joint.is_living() and joint.root is :hanging(newer) and newer < length {
    tree.shed_root(root.joint)
    @recount(tree.joints)
  }

  if @ready() > 0 and tree.drop_root(root.joint, length: length) { @hanging.push(root) }
}

pub fn Roots.renumber(edit self, numbers: Numbering) {
  @hanging = @hanging.map(root => Hanging { ..root, joint: numbers.of(root.joint) })
}

pub fn Roots.renumber_back(edit self, numbers: Numbering) {
  @hanging = @hanging.map(root => Hanging { ..root, joint: numbers.old_ids[root.joint] })
}

// The joint that someone means by pointing here. Being straight above the place matters most, so
// pointing at the ground chooses the lowest limb over it.
pub fn site_near(joints: [Joint], x: Int, height: Int) -> Size? {
  // Someone who points at soil never gets a root that misses it.
  claim if result is some(id) and land.ground_at(x) == :soil {
    land.ground_at(joints[id].at.x) == :soil
  }

  // The joint can take a root, and one is always found if there's such a joint straight above.
  claim if result is some(id) { can_take_root(joints, id) }
  claim every id, joint in joints {
    if can_take_root(joints, id) and joint.at.x == x and joint.at.height >= height {
      result is not none
    }
  }

  wants_soil = land.ground_at(x) == :soil
  var best: Size? = none, least = 0
  for id, joint in joints {
    (across, above) = ((joint.at.x - x).abs(), height - joint.at.height)
    is_free = id > stem_top and joint.is_living() and joint.root == :bare
    if not is_free or across > widest_miss or above > 200 { continue }
    if wants_soil and land.ground_at(joint.at.x) != :soil { continue }

    distance = across * 3 + above.abs()
    if best is none or distance < least { (best, least) = (id, distance) }
  }

  best
}

// The heights of the joints that can be pointed at above a place, from the lowest up.
pub fn levels_over(joints: [Joint], x: Int) -> List<Int> {
  var levels = List<Int>()
  for id, joint in joints {
    if (joint.at.x - x).abs() <= widest_miss and site_near(joints, x, joint.at.height) == id {
      levels.push(joint.at.height)
    }
  }

  levels.sorted()
}

// How much each trunk widens in a tick. The first trunk always does. A pillar grows stout while
// a leader strains it, and otherwise stays slender.
pub fn gains(
  tree: Tree,
  histories: [History],
  straining_tips: [Size],
  has_been_cut: Bool,
) -> List<Girth> {
  var strained = straining_tips.filter_map(tip => tree.trunk_under(tip))
    + straining_tips.filter_map(tip => nearest_pillar(tree.joints, tip))

  // A leader that's walking back over cleared land leans on wood that it didn't grow from.
  if has_been_cut {
    strained += straining_tips.filter_map(
      tip => tree.first_toward_trunk(tip, joint => joint.has_trunk())
    )
  }

  List.filled_by(tree.joints.size, id => {
    joint = tree.joints[id]
    :trunk(girth) = joint.root else return 0
    if not joint.is_living() { return 0 }
    if id == 0 { return 1 }
    goal = if strained.has(id) { stoutest_pillar } else { resting_girth(histories[id].number(id)) }
    pace = (700 / max(girth, 1)).clamp(1, 4) + (if land.is_damp(joint.at.x) { 1 } else { 0 })
    (goal - girth).clamp(0, pace)
  })
}

// This one has to thicken too. If a stouter pillar behind it kept all the load, a limb could be
// stranded over a pond for good.
fn nearest_pillar(joints: [Joint], tip: Size) -> Size? {
  var id = tip
  while id > 0 and joints[id].is_standing() {
    if joints[id].has_trunk() { return id }
    id = joints[id].parent
  }

  none
}

fn resting_girth(id: Size) -> Int { (170.0 + random(id).powi(2) * 330.0).to_int_clamped() }
