// Trunks draw water, and each connected part of the tree shares what its own trunks draw. Amounts
// are in milliliters a day.
import ./land
import ./wood { Joint, is_tree }

// For each joint, what its trunk draws and what it receives.
pub data Flow { drawn: List<Int>, shares: List<Int> }

fn drawn_by(joint: Joint, is_raining: Bool) -> Int {
  claim result >= 0 and (result > 0) == (joint.is_living() and joint.root is :trunk(_))

  :trunk(girth) = joint.root else return 0
  if not joint.is_living() { return 0 }
  wetness = 2 + (if land.is_damp(joint.at.x) { 1 } else { 0 }) + (if is_raining { 2 } else { 0 })
  (girth + 150) * wetness * 50
}

// Whether sap can pass between this joint and its parent.
fn is_linked(joints: [Joint], id: Size) -> Bool {
  id > 0 and joints[id].is_living() and joints[joints[id].parent].is_living()
}

// The oldest joint that sap can reach from this one. Two joints are connected if they share it.
pub spec fn part_of(joints: [Joint], id: Int) -> Int {
  decreases max(id, 0)

  if not (0 < id < joints.size and joints[id].parent < id) { return id }
  parent = joints[id].parent
  if joints[id].state == :living and joints[parent].state == :living {
    part_of(joints, parent)
  } else {
    id
  }
}

// Whether a joint is connected, through living wood, to a living trunk.
pub spec fn is_fed(joints: [Joint], id: Int) -> Bool {
  joints[id].state == :living and any trunk in 0..joints.size {
    joints[trunk].state == :living
      and joints[trunk].root is :trunk(_)
      and part_of(joints, trunk) == part_of(joints, id)
  }
}

pub fn flow(joints: [Joint], is_raining: Bool) -> Flow {
  proved require is_tree(joints)
  claim result.drawn.size == joints.size and result.shares.size == joints.size
  claim result.shares.sum() == result.drawn.sum()
  claim every id in 0..joints.size {
    result.drawn[id] >= 0
      and (result.drawn[id] > 0) == (joints[id].state == :living and joints[id].root is :trunk(_))
  }

  claim every id in 0..joints.size {
    result.shares[id] >= 0 and (is_fed(joints, id) or result.shares[id] == 0)
  }

  drawn = joints.map(joint => drawn_by(joint, is_raining))
  var shares = copy drawn

  // All of a part's water is gathered at its oldest joint, along with a count of the thirsty.
  var thirsty = List.filled(joints.size, 1)
  for id in reverse 0..joints.size {
    invariant is_shared_out(joints, shares, drawn.sum())

    if not is_linked(joints, id) { continue }
    parent = joints[id].parent
    pour(edit shares, id, parent, shares[id])
    thirsty[parent] += thirsty[id]
  }

  // It then flows back out, and each fork takes its portion.
  for id in 0..joints.size {
    invariant is_shared_out(joints, shares, drawn.sum())

    if not is_linked(joints, id) { continue }
    parent = joints[id].parent
    pour(edit shares, parent, id, portion(shares[parent], thirsty[id], thirsty[parent]))
    thirsty[parent] -= thirsty[id]
  }

  Flow { drawn, shares }
}

// Both sweeps keep this true, since they only ever pour water between two linked joints.
spec fn is_shared_out(joints: [Joint], shares: [Int], total: Int) -> Bool {
  shares.size == joints.size
    and shares.sum() == total
    and every id in 0..joints.size { shares[id] >= 0 and (is_fed(joints, id) or shares[id] == 0) }
}

fn portion(water: Int, takers: Int, everyone: Int) -> Int {
  require 0 < takers < everyone
  claim if water >= 0 { 0 <= result <= water }

  water * takers / everyone
}

fn pour(edit shares: List<Int>, from: Size, to: Size, amount: Int) {
  shares[from] -= amount
  shares[to] += amount
}

// How many separate trees there are, each living on its own trunks.
pub fn Flow.tree_count(self, joints: [Joint]) -> Int {
  var count = 0
  for id in 0..joints.size {
    if @shares[id] > 0 and not is_linked(joints, id) { count += 1 }
  }

  count
}
