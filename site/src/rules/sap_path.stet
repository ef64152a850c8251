// Which wood is connected to which. Dead wood carries no sap, so it cuts the tree into parts.
import ./wood { Joint }

// The oldest joint that sap can reach from this one. Two joints are connected if they share it.
pub spec fn part_of(joints: [Joint], id: Int) -> Int {
  decreases max(id, 0)

  if not (0 < id < joints.size and joints[id].parent < id) { return id }
  parent = joints[id].parent
  if joints[id].state == :living and joints[parent].state == :living {
    part_of(joints, parent)
  } else {
    id
  }
}

// Whether a joint is connected, through living wood, to a living trunk.
pub spec fn is_fed(joints: [Joint], id: Int) -> Bool {
  joints[id].state == :living and any trunk in 0..joints.size {
    joints[trunk].state == :living
      and joints[trunk].root is :trunk(_)
      and part_of(joints, trunk) == part_of(joints, id)
  }
}

// Adds up the amounts of the joints in one part.
pub spec fn total_in(joints: [Joint], amounts: [Int], part: Int) -> Int {
  range_list(0, joints.size).sum(id => if part_of(joints, id) == part { amounts[id] } else { 0 })
}

// A change at one joint changes the total of its own part, and no other.
pub proof fn total_with(joints: [Joint], amounts: [Int], at: Int, amount: Int, part: Int) {
  require amounts.size == joints.size and 0 <= at < joints.size
  claim total_in(joints, amounts.with_item_at(at, amount), part)
    == total_in(joints, amounts, part) + (if part_of(joints, at) == part { amount - amounts[at] } else { 0 })

  changed = amounts.with_item_at(at, amount)
  sum_differs_at(
    range_list(0, joints.size),
    at,
    id => if part_of(joints, id) == part { amounts[id] } else { 0 },
    id => if part_of(joints, id) == part { changed[id] } else { 0 },
  )
}
