// Trunks draw water, and each connected part of the tree shares what its own trunks draw. Amounts
// are in milliliters a day.
import ./land
import ./sap_path { is_fed, part_of, total_in, total_with }
import ./wood { Joint, is_tree }

// For each joint, what its trunk draws and what it receives.
pub data Flow { drawn: List<Int>, shares: List<Int> }

fn drawn_by(joint: Joint, is_raining: Bool) -> Int {
  claim result >= 0 and (result > 0) == (joint.is_living() and joint.root is :trunk(_))

  :trunk(girth) = joint.root else return 0
  if not joint.is_living() { return 0 }
  wetness = 2 + (if land.is_damp(joint.at.x) { 1 } else { 0 }) + (if is_raining { 2 } else { 0 })
  (girth + 150) * wetness * 50
}

// Whether sap can pass between this joint and its parent.
fn is_linked(joints: [Joint], id: Size) -> Bool {
  id > 0 and joints[id].is_living() and joints[joints[id].parent].is_living()
}

// Whether each connected part has the same total in both lists.
pub spec fn is_balanced(joints: [Joint], shares: [Int], drawn: [Int]) -> Bool {
  every part in 0..joints.size {
    total_in(joints, shares, part) == total_in(joints, drawn, part)
  }
}

pub fn flow(joints: [Joint], is_raining: Bool) -> Flow {
  proved require is_tree(joints)
  claim result.drawn.size == joints.size and result.shares.size == joints.size
  claim result.shares.sum() == result.drawn.sum()
  claim every id in 0..joints.size {
    result.drawn[id] >= 0
      and (result.drawn[id] > 0) == (joints[id].state == :living and joints[id].root is :trunk(_))
  }

  claim every id in 0..joints.size {
    result.shares[id] >= 0 and (is_fed(joints, id) or result.shares[id] == 0)
  }

  // No water passes from one part to another.
  claim is_balanced(joints, result.shares, result.drawn)

  drawn = joints.map(joint => drawn_by(joint, is_raining))
  var shares = copy drawn

  // All of a part's water is gathered at its oldest joint, along with a count of the thirsty.
  var thirsty = List.filled(joints.size, 1)
  for id in reverse 0..joints.size {
    invariant is_shared_out(joints, shares, drawn.sum()) and is_balanced(joints, shares, drawn)

    if not is_linked(joints, id) { continue }
    parent = joints[id].parent
    pour(joints, edit shares, id, parent, shares[id])
    thirsty[parent] += thirsty[id]
  }

  // It then flows back out, and each fork takes its portion.
  for id in 0..joints.size {
    invariant is_shared_out(joints, shares, drawn.sum()) and is_balanced(joints, shares, drawn)

    if not is_linked(joints, id) { continue }
    parent = joints[id].parent
    pour(joints, edit shares, parent, id, portion(shares[parent], thirsty[id], thirsty[parent]))
    thirsty[parent] -= thirsty[id]
  }

  Flow { drawn, shares }
}

// Both sweeps keep this true, since they only ever pour water between two linked joints.
spec fn is_shared_out(joints: [Joint], shares: [Int], total: Int) -> Bool {
  shares.size == joints.size
    and shares.sum() == total
    and every id in 0..joints.size { shares[id] >= 0 and (is_fed(joints, id) or shares[id] == 0) }
}

fn portion(water: Int, takers: Int, everyone: Int) -> Int {
  require 0 < takers < everyone
  claim if water >= 0 { 0 <= result <= water }

  water * takers / everyone
}

fn pour(joints: [Joint], edit shares: List<Int>, from: Size, to: Size, amount: Int) {
  proved require shares.size == joints.size and part_of(joints, from) == part_of(joints, to)
  claim is_balanced(joints, shares, old shares)

  shares[from] -= amount
  spec halfway = shares
  shares[to] += amount
  prove every part in 0..joints.size {
    total_in(joints, shares, part) == total_in(joints, old shares, part)
  } by {
    total_with(joints, old shares, from, halfway[from], part)
    total_with(joints, halfway, to, shares[to], part)
  }
}

// How many separate trees there are, each living on its own trunks.
pub fn Flow.tree_count(self, joints: [Joint]) -> Int {
  var count = 0
  for id in 0..joints.size {
    if @shares[id] > 0 and not is_linked(joints, id) { count += 1 }
  }

  count
}
