import ../rules/water { most_joints_watered }
import ./crown { last_place }

test "the land can be crossed: a tended seedling outlives its first trunk and reaches both ends" {
  set_time_limit(2m)
  var grove = Grove(each(1..=12))
  while grove.year() < 300 and min(-grove.crown.west, grove.crown.east) < last_place {
    grove.tick()
    if choose(grove) is some(joint) { _ = grove.drop_root(joint) }
    expect grove.flow.shares.size == grove.tree.joints.size
  }

  expect grove.crown.west <= -last_place and grove.crown.east >= last_place
  expect not grove.tree.joints[0].is_standing()
  expect grove.flow.tree_count(grove.tree.joints) >= 2

  // Two of the proofs only cover trees below this size.
  expect grove.tree.joints.size * 5 < most_joints_watered
}
