// The banyan's frame. Other modules can only change it through these methods, so its rules hold
// whatever they ask of it.
import json { Json }
import ./bearing { Hold, brace, is_best, is_no_worse, is_sound, lever, spare_of }
import ./cuts { Cut, after_cut, is_lost }
import ./land { ground_at, surface_height }
import ./load_path { held_is_supported, is_supported }
import ./numbering { Numbering, spares_standing_wood }
import ./sap_path { is_fed }
import ./wood { Girth, Height, Joint, Point, is_tree, thickest, thinnest }

pub type Tree { pub readonly joints: List<Joint>, pub readonly holds: List<Hold?> }
  claim is_tree(@joints) and is_sound(@joints, @holds) and is_best(@joints, @holds)
  claim every id in 0..@joints.size {
    if @joints[id].is_standing() { @holds[id] is not none }
  }
  // No trunk stands in a pond, on a path or through a roof.
  claim every joint in @joints {
    if joint.root is :trunk(_) { ground_at(joint.at.x) == :soil }
  }
  // A hanging root hasn't reached soil, and hasn't gone through anything else.
  claim every joint in @joints {
    if joint.root is :hanging(length) { length <= longest_hang(joint.at) }
  }

// A tree that's read from text is tested against those claims.
pub Tree is Json

pub proof fn reads_back(tree: Tree) { claim json.try_decode<Tree>(json.encode(tree)) == tree }

spec fn longest_hang(at: Point) -> Int {
  ground = ground_at(at.x)
  max(at.height - (if ground == :soil { 1 } else { surface_height(ground) }), 0)
}

// A limb never extends beyond what its supports can bear.
pub proof fn every_limb_is_supported(tree: Tree) {
  claim every id in 0..tree.joints.size {
    tree.joints[id].is_standing() == is_supported(tree.joints, id)
  }

  held_is_supported(tree.joints, tree.holds)
}

// A seed that has just put down its first root.
pub fn Tree.new() -> Tree {
  joints: List<Joint> = [
    Joint { at: Point { x: 0, height: 0 }, parent: 0, root: :trunk(2 * thinnest) },
  ]
  Tree { joints, holds: find_holds(joints) }
}

// The tree that this wood makes, once all that no trunk can bear has fallen and lost its roots.
pub fn Tree.of(joints: [Joint]) -> Tree {
  proved require is_tree(joints) and every joint in joints { is_well_rooted(joint) }
  claim result.joints.size == joints.size
  claim every id, joint in joints {
    result.joints[id]
      == if joint.is_standing() and not is_supported(joints, id) {
        Joint { ..joint, state: :fallen, root: :bare }
      } else {
        joint
      }
  }

  settled(joints, keeps_fallen_roots: false)
}

// Lets fall all the wood that no trunk can bear.
fn settled(joints: [Joint], keeps_fallen_roots: Bool) -> Tree {
  proved require is_tree(joints) and every joint in joints { is_well_rooted(joint) }

  holds = find_holds(joints)
  proof held_is_supported(joints, holds)
  left = List.filled_by(joints.size, id => {
    joint = joints[id]
    if holds[id] is not none or not joint.is_standing() { return joint }
    Joint { ..joint, state: :fallen, root: if keeps_fallen_roots { joint.root } else { :bare } }
  })

  Tree { joints: left, holds }
}

pub spec fn is_well_rooted(joint: Joint) -> Bool {
  match joint.root {
    :bare => true
    :hanging(length) => length <= longest_hang(joint.at)
    :trunk(_) => ground_at(joint.at.x) == :soil
  }
}

fn find_holds(joints: [Joint]) -> List<Hold?> {
  proved require is_tree(joints)
  claim is_sound(joints, result) and is_best(joints, result)

  var holds: List<Hold?> = List.filled(joints.size, none)
  brace(joints, edit holds)
  holds
}

// How much further a limb may overhang from this joint.
pub fn Tree.spare(self, id: Size) -> Int { spare_of(@holds[id]) }

// The trunk that a joint's weight ends up on, or none if it has fallen.
pub fn Tree.trunk_under(self, id: Size) -> Size? {
  require id < @joints.size
  claim if result is some(trunk) {
    @joints[trunk].has_trunk()
  } else {
    not @joints[id].is_standing()
  }

  var at = id
  loop {
    via = (try @holds[at]).via
    if via == at { return at }
    at = via
  }
}

// The first joint that passes a test, on the way from this one to the trunk that bears it.
pub fn Tree.first_toward_trunk(self, id: Size, is_wanted: fn(Joint) -> Bool) -> Size? {
  var at = id
  while not is_wanted(@joints[at]) {
    via = (try @holds[at]).via
    if via == at { return none }
    at = via
  }

  at
}

// The nearest joint over soil, on the way from this one to its trunk.
pub fn Tree.footing(self, id: Size) -> Size? {
  @first_toward_trunk(id, joint => ground_at(joint.at.x) == :soil)
}

// Grows a limb on to `at`, unless the wood is dead or the leverage would be too great.
pub fn Tree.extend(edit self, parent: Size, at: Point) -> Bool {
  require parent < @joints.size

  // Whoever asks for growth has to prove that there's water for it.
  proved require is_fed(@joints, parent) or not @joints[parent].is_living()
  spec from = old @joints[parent]
  claim result == (from.is_living() and lever(from.at, at) <= spare_of(old @holds[parent]))
  claim @joints == if result { old @joints + [Joint { at, parent }] } else { old @joints }

  if not @joints[parent].is_living() { return false }
  spare = @spare(parent) - lever(@joints[parent].at, at)
  if spare < 0 { return false }
  @joints.push(Joint { at, parent })
  @holds.push(Hold { via: parent, spare })
  true
}

// Starts a root from a living joint that has none. Only one that's put back has any length.
pub fn Tree.drop_root(edit self, id: Size, length: Height = 0) -> Bool {
  require id < @joints.size
  proved require length == 0 or length <= longest_hang(@joints[id].at)
  spec joint = old @joints[id]
  claim result == (joint.is_living() and joint.root == :bare)
  claim @joints
    == if result {
      (old @joints).with_item_at(id, Joint { ..joint, root: :hanging(length) })
    } else {
      old @joints
    }

  claim @holds == old @holds

  if not @joints[id].is_living() or @joints[id].root != :bare { return false }
  @joints[id].root = :hanging(length)
  true
}

pub type Descent = in_air | blocked | rooted

// Lengthens a hanging root, which becomes a trunk when it reaches soil and not before.
pub fn Tree.lower_root(edit self, id: Size, by: Height) -> Descent {
  require id < @joints.size and @joints[id].root is :hanging(_)
  spec joint = old @joints[id]
  spec reaches_down = joint.root is :hanging(before) and before + by >= joint.at.height
  claim (result == :rooted) == (reaches_down and ground_at(joint.at.x) == :soil)
  claim (result == :rooted) == (@joints[id].root is :trunk(_))
  claim result == :rooted or @holds == old @holds
  claim @joints == (old @joints).with_item_at(id, Joint { ..joint, root: @joints[id].root })

  // A new trunk starts thin. Any other root still hangs, and stops at whatever is below it.
  spec gap = max(joint.at.height - surface_height(ground_at(joint.at.x)), 0)
  claim joint.root is :hanging(was) and match result {
    :in_air => was + by < gap and @joints[id].root is :hanging(now) and now == was + by
    :blocked => was + by >= gap and @joints[id].root is :hanging(now) and now == gap
    :rooted => @joints[id].root == :trunk(thinnest)
  }

  :hanging(length) = @joints[id].root else panic("only a hanging root can be lowered")
  ground = ground_at(@joints[id].at.x)
  drop = max(@joints[id].at.height - surface_height(ground), 0)
  if length + by < drop or ground != :soil {
    @joints[id].root = :hanging(min(length + by, drop))
    return if length + by < drop { :in_air } else { :blocked }
  }

  @joints[id].root = :trunk(thinnest)
  brace(@joints, edit @holds)
  :rooted
}

// Removes a root that's still hanging. A trunk is left alone.
pub fn Tree.shed_root(edit self, id: Size) {
  require id < @joints.size
  spec joint = old @joints[id]
  claim @joints
    == if joint.root is :hanging(_) {
      (old @joints).with_item_at(id, Joint { ..joint, root: :bare })
    } else {
      old @joints
    }

  claim @holds == old @holds

  if @joints[id].root is :hanging(_) { @joints[id].root = :bare }
}

// Widens each trunk by its joint's gain, up to the thickest, and changes no other wood.
pub fn Tree.thicken(edit self, gains: [Girth]) {
  require gains.size == @joints.size
  claim @joints.size == old @joints.size
  claim every id, joint in old @joints {
    @joints[id]
      == if joint.root is :trunk(girth) {
        Joint { ..joint, root: :trunk(min(girth + gains[id], thickest)) }
      } else {
        joint
      }
  }

  // No limb loses any of its reach.
  claim is_no_worse(@holds, old @holds)

  @joints = List.filled_by(@joints.size, id => thickened(@joints[id], gains[id]))
  brace(@joints, edit @holds)
}

fn thickened(joint: Joint, gain: Girth) -> Joint {
  :trunk(girth) = joint.root else return joint
  Joint { ..joint, root: :trunk(min(girth + gain, thickest)) }
}

pub fn Tree.kill(edit self, id: Size) {
  require id < @joints.size
  spec joint = old @joints[id]
  claim @joints
    == if joint.is_living() {
      (old @joints).with_item_at(id, Joint { ..joint, state: :dead })
    } else {
      old @joints
    }

  if @joints[id].is_living() { @joints[id].state = :dead }
}

// The dead wood falls, and takes with it exactly the limbs that no living trunk can bear. Unlike
// wood that falls in `Tree.of`, it keeps its roots, so the first trunk leaves a stump.
pub fn Tree.drop_dead_wood(edit self) {
  spec alive = (old @joints).map(joint => Joint {
    ..joint,
    state: if joint.state == :living { :living } else { :fallen },
  })

  claim @joints.size == alive.size
  claim every id in 0..alive.size {
    @joints[id]
      == Joint { ..alive[id], state: if is_supported(alive, id) { :living } else { :fallen } }
  }

  // A living pillar is never lost.
  claim every id, joint in old @joints {
    if joint.is_living() and joint.has_trunk() { @joints[id] == joint }
  }

  self = settled(@joints.map(without_dead_wood), keeps_fallen_roots: true)
}

fn without_dead_wood(joint: Joint) -> Joint {
  if joint.is_living() { joint } else { Joint { ..joint, state: :fallen } }
}

// Takes a joint or its root, and then exactly the wood that no remaining trunk can bear.
pub fn Tree.cut(edit self, cut: Cut) {
  require cut.id < @joints.size
  claim @joints.size == old @joints.size
  claim every id in 0..@joints.size { @joints[id] == after_cut(old @joints, cut, id) }

  // What's cut always goes, and no other trunk ever does.
  claim @joints[cut.id].root == :bare and (cut.part == :root or not @joints[cut.id].is_standing())
  claim every id, joint in old @joints {
    if id != cut.id and joint.has_trunk() { @joints[id] == joint }
  }

  var remains = copy @joints
  remains[cut.id].root = :bare
  if cut.part == :joint { remains[cut.id].state = :fallen }
  self = Tree.of(remains)
}

// For each joint, whether the cut would take it.
pub fn Tree.losses(self, cut: Cut) -> List<Bool> {
  require cut.id < @joints.size
  claim result.size == @joints.size
  claim every id in 0..@joints.size { result[id] == is_lost(@joints, cut, id) }

  var future = copy self
  future.cut(cut)
  List.filled_by(
    @joints.size,
    id => @joints[id].is_standing() and not future.joints[id].is_standing(),
  )
}

// Drops fallen joints from the list. The rest are held just as they were.
pub fn Tree.renumber(edit self, numbers: Numbering) {
  proved require spares_standing_wood(numbers, @joints) and numbers.new_ids.get(0) == some(some(0))
  claim @joints.size == numbers.old_ids.size
  claim every new, was in numbers.old_ids { @joints[new] == numbers.moved((old @joints)[was]) }

  joints = numbers.old_ids.map(id => numbers.moved(@joints[id]))
  holds =
    numbers.old_ids.map(id => @holds[id].map(hold => Hold { ..hold, via: numbers.of(hold.via) }))
  self = Tree { joints, holds }
}
