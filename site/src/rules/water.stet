// Trunks draw water, and each connected part of the tree shares what its own trunks draw. Amounts
// are in milliliters a day.
import ./land
import ./sap_path {
  count_beyond, is_fed, part_of, stays_fed, total_covers, total_in, total_of_drops, total_with,
}
import ./wood { Joint, has_only_grown, is_tree }

// For each joint, what its trunk draws and what it receives.
pub data Flow { drawn: List<Int>, shares: List<Int> }

fn drawn_by(joint: Joint, is_raining: Bool) -> Int {
  claim result >= 0 and (result > 0) == (joint.is_living() and joint.root is :trunk(_))

  :trunk(girth) = joint.root else return 0
  if not joint.is_living() { return 0 }
  wetness = 2 + (if land.is_damp(joint.at.x) { 1 } else { 0 }) + (if is_raining { 2 } else { 0 })
  (girth + 150) * wetness * 50
}

// Whether sap can pass between this joint and its parent.
fn is_linked(joints: [Joint], id: Size) -> Bool {
  id > 0 and joints[id].is_living() and joints[joints[id].parent].is_living()
}

// Whether this is the water that these joints should have: each part shares just what its own
// trunks draw, and shares it evenly.
pub spec fn is_flow_of(water: Flow, joints: [Joint], is_raining: Bool) -> Bool {
  water.drawn.size == joints.size
    and (every id in 0..joints.size { water.drawn[id] == drawn_by(joints[id], is_raining) })
    and is_shared_out(joints, water.shares, water.drawn.sum())
    and is_balanced(joints, water.shares, water.drawn)
    and is_even(joints, water.shares)
}

// Whether each connected part has the same total in both lists.
spec fn is_balanced(joints: [Joint], shares: [Int], drawn: [Int]) -> Bool {
  every part in 0..joints.size {
    total_in(joints, shares, part) == total_in(joints, drawn, part)
  }
}

// Whether connected joints get the same, to the milliliter.
spec fn is_even(joints: [Joint], shares: [Int]) -> Bool {
  every a in 0..joints.size {
    every b in 0..joints.size {
      if part_of(joints, a) == part_of(joints, b) { shares[a] <= shares[b] + 1 }
    }
  }
}

pub fn flow(joints: [Joint], is_raining: Bool) -> Flow {
  proved require is_tree(joints)
  claim result.drawn.size == joints.size and result.shares.size == joints.size
  claim result.shares.sum() == result.drawn.sum()
  claim every id in 0..joints.size {
    result.drawn[id] >= 0
      and (result.drawn[id] > 0) == (joints[id].state == :living and joints[id].root is :trunk(_))
  }

  claim every id in 0..joints.size {
    result.shares[id] >= 0 and (is_fed(joints, id) or result.shares[id] == 0)
  }

  claim is_flow_of(result, joints, is_raining)

  drawn = joints.map(joint => drawn_by(joint, is_raining))
  var shares = copy drawn

  // All of a part's water is gathered at its oldest joint, along with a count of the thirsty.
  var thirsty = List.filled(joints.size, 1)
  for id in reverse 0..joints.size {
    invariant is_shared_out(joints, shares, drawn.sum()) and is_balanced(joints, shares, drawn)
    invariant is_counted(joints, thirsty, id)
    invariant every done in id..joints.size { shares[done] == 0 or not is_linked(joints, done) }

    if not is_linked(joints, id) { continue }
    parent = joints[id].parent
    pour(joints, edit shares, id, parent, shares[id])
    thirsty[parent] += thirsty[id]
  }

  // It then flows back out, and each fork takes its portion.
  spec levels = range_list(0, joints.size).map(id => shares[id] / max(thirsty[id], 1))
  for id in 0..joints.size {
    invariant is_shared_out(joints, shares, drawn.sum()) and is_balanced(joints, shares, drawn)
    invariant is_counted(joints, thirsty, id)
    invariant every other in 0..joints.size {
      if other >= id and is_linked(joints, other) {
        shares[other] == 0
      } else {
        is_level(shares[other], thirsty[other], levels[part_of(joints, other)])
      }
    }

    if not is_linked(joints, id) { continue }
    parent = joints[id].parent
    proof stays_level(shares[parent], thirsty[id], thirsty[parent], levels[part_of(joints, id)])
    pour(joints, edit shares, parent, id, portion(shares[parent], thirsty[id], thirsty[parent]))
    thirsty[parent] -= thirsty[id]
  }

  Flow { drawn, shares }
}

// Both sweeps keep this true, since they only ever pour water between two linked joints.
spec fn is_shared_out(joints: [Joint], shares: [Int], total: Int) -> Bool {
  shares.size == joints.size
    and shares.sum() == total
    and every id in 0..joints.size { shares[id] >= 0 and (is_fed(joints, id) or shares[id] == 0) }
}

// The first sweep adds up these counts, and the second takes them apart again.
spec fn is_counted(joints: [Joint], thirsty: [Int], from: Int) -> Bool {
  thirsty.size == joints.size
    and every id in 0..joints.size { thirsty[id] == count_beyond(joints, id, from) }
}

// Whether this water gives each of its takers `level`, or one milliliter more.
spec fn is_level(water: Int, takers: Int, level: Int) -> Bool {
  level * takers <= water <= (level + 1) * takers
}

proof fn stays_level(water: Int, takers: Int, everyone: Int, level: Int) {
  require 0 < takers < everyone and water >= 0 and is_level(water, everyone, level)
  claim is_level(water * takers / everyone, takers, level)
  claim is_level(water - water * takers / everyone, everyone - takers, level)
}

fn portion(water: Int, takers: Int, everyone: Int) -> Int {
  require 0 < takers < everyone
  claim if water >= 0 { 0 <= result <= water }

  water * takers / everyone
}

fn pour(joints: [Joint], edit shares: List<Int>, from: Size, to: Size, amount: Int) {
  proved require shares.size == joints.size and part_of(joints, from) == part_of(joints, to)
  claim is_balanced(joints, shares, old shares)

  shares[from] -= amount
  spec halfway = shares
  shares[to] += amount

  // The part's total goes down by the amount, and then up again.
  prove every part in 0..joints.size {
    total_in(joints, shares, part) == total_in(joints, old shares, part)
  } by {
    total_with(joints, old shares, from, halfway[from], part)
    total_with(joints, halfway, to, shares[to], part)
  }
}

// The poorest trunk draws 15 liters, which is a milliliter each for this many joints.
pub const most_joints_watered = 15_000

// No connected limb goes dry.
pub proof fn fed_wood_drinks(water: Flow, joints: [Joint], is_raining: Bool, id: Int) {
  require is_flow_of(water, joints, is_raining)
  require 0 <= id < joints.size < most_joints_watered and is_fed(joints, id)
  claim water.shares[id] > 0

  part = part_of(joints, id)
  prove every trunk in 0..joints.size {
    if part_of(joints, trunk) == part { total_in(joints, water.drawn, part) >= water.drawn[trunk] }
  } by {
    total_covers(joints, water.drawn, trunk)
  }

  if water.shares[id] == 0 { total_of_drops(joints, water.shares, part) }
}

// Two trees that have each only grown from the other can differ only in their hanging roots.
pub proof fn ignores_hanging_roots(water: Flow, before: [Joint], after: [Joint], is_raining: Bool) {
  require has_only_grown(before, after) and has_only_grown(after, before)
  require is_flow_of(water, before, is_raining)
  claim is_flow_of(water, after, is_raining)

  stays_fed(before, after)
}

// How many separate trees there are, each living on its own trunks.
pub fn Flow.tree_count(self, joints: [Joint]) -> Int {
  var count = 0
  for id in 0..joints.size {
    if @shares[id] > 0 and not is_linked(joints, id) { count += 1 }
  }

  count
}
