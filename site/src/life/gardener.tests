import ../helpers/groves { cut_back, tend, tend_across }
import ../rules/land
import ../rules/water { most_joints_watered }
import ./crown { last_place }

test "the land can be crossed: a tended seedling outlives its first trunk and reaches both ends" {
  set_time_limit(2m)
  var grove = Grove(each(1..=12))
  while grove.year() < 300 and min(-grove.crown.west, grove.crown.east) < last_place {
    tend(edit grove, 1)
    expect grove.flow.shares.size == grove.tree.joints.size
  }

  expect grove.crown.west <= -last_place and grove.crown.east >= last_place
  expect not grove.tree.joints[0].is_standing()
  expect grove.flow.tree_count(grove.tree.joints) >= 2

  // Two of the proofs only cover trees below this size.
  expect grove.tree.joints.size * 5 < most_joints_watered
}

test "a grove that's cut back to the middle of an obstacle walks across it again, either way" {
  set_time_limit(5m)
  var whole = Grove(2)
  expect tend_across(edit whole)
  for obstacle in land.obstacles {
    for side in [-1, 1] {
      (near, far) = (obstacle.middle(), obstacle.middle() - side * 900)
      var grove = copy whole
      cut_back(edit grove, min(near, far), max(near, far))
      expect tend_across(edit grove, west: obstacle.west - 300, east: obstacle.east + 300)
    }
  }
}
