// Which wood is connected to which. Dead wood carries no sap, so it cuts the tree into parts.
import ./wood { Joint, has_only_grown }

// The oldest joint that sap can reach from this one. Two joints are connected if they share it.
pub spec fn part_of(joints: [Joint], id: Int) -> Int {
  decreases max(id, 0)
  claim if id >= 0 { 0 <= result <= id }

  if not (0 < id < joints.size and joints[id].parent < id) { return id }
  parent = joints[id].parent
  if joints[id].state == :living and joints[parent].state == :living {
    part_of(joints, parent)
  } else {
    id
  }
}

// Whether a joint is connected, through living wood, to a living trunk.
pub spec fn is_fed(joints: [Joint], id: Int) -> Bool {
  joints[id].state == :living and any trunk in 0..joints.size {
    joints[trunk].state == :living
      and joints[trunk].root is :trunk(_)
      and part_of(joints, trunk) == part_of(joints, id)
  }
}

// Growth never cuts any wood off from its water.
pub proof fn stays_fed(before: [Joint], after: [Joint]) {
  require has_only_grown(before, after)
  claim every id in 0..before.size { part_of(after, id) == part_of(before, id) }

  claim every id in 0..before.size {
    if is_fed(before, id) { is_fed(after, id) }
  }
}

// Counts a joint, and all the wood that sap reaches through those of its children that are numbered
// `from` or higher.
pub spec fn count_beyond(joints: [Joint], id: Int, from: Int) -> Int {
  decreases max(joints.size - from, 0)
  claim result >= 1

  if from >= joints.size { return 1 }
  rest = count_beyond(joints, id, from + 1)
  if 0 <= id < from
      and joints[from].parent == id
      and joints[from].state == :living
      and joints[id].state == :living {
    rest + count_beyond(joints, from, from + 1)
  } else {
    rest
  }
}

// Adds up the amounts of the joints in one part.
pub spec fn total_in(joints: [Joint], amounts: [Int], part: Int) -> Int {
  range_list(0, joints.size).sum(id => if part_of(joints, id) == part { amounts[id] } else { 0 })
}

// A change at one joint changes the total of its own part, and no other.
pub proof fn total_with(joints: [Joint], amounts: [Int], at: Int, amount: Int, part: Int) {
  require amounts.size == joints.size and 0 <= at < joints.size
  claim total_in(joints, amounts.with_item_at(at, amount), part)
    == total_in(joints, amounts, part)
      + (if part_of(joints, at) == part { amount - amounts[at] } else { 0 })

  changed = amounts.with_item_at(at, amount)
  sum_differs_at(
    range_list(0, joints.size),
    at,
    id => if part_of(joints, id) == part { amounts[id] } else { 0 },
    id => if part_of(joints, id) == part { changed[id] } else { 0 },
  )
}

pub proof fn total_covers(joints: [Joint], amounts: [Int], at: Int) {
  require amounts.size == joints.size and 0 <= at < joints.size
  require every id in 0..joints.size { amounts[id] >= 0 }
  claim total_in(joints, amounts, part_of(joints, at)) >= amounts[at]
}

pub proof fn total_of_drops(joints: [Joint], amounts: [Int], part: Int) {
  require amounts.size == joints.size
  require every id in 0..joints.size {
    if part_of(joints, id) == part { amounts[id] <= 1 }
  }

  claim total_in(joints, amounts, part) <= joints.size
}
