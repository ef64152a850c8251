import ../helpers/trees as samples { Piece, assemble, level_limb, neighbors }

test "a trunk's water is shared evenly, and a hanging root adds none" {
  water = flow(level_limb([:trunk(150), :bare, :hanging(400)]), false)
  expect water.drawn == [30_000, 0, 0]
  expect water.shares == [10_000, 10_000, 10_000]
}

test "trunks draw more in the rain, and beside a pond" {
  var joints = level_limb([:trunk(150)])
  expect flow(joints, true).drawn == [60_000]
  joints[0].at.x = -400
  expect flow(joints, false).drawn == [45_000]
}

test "dead wood cuts a limb off, unless the limb has a pillar of its own" {
  var joints = level_limb([:trunk(150), :bare, :bare, :trunk(900), :bare, :trunk(50)])
  joints[1].state = :dead
  joints[3].state = :dead
  water = flow(joints, false)
  expect water.shares == [30_000, 0, 0, 0, 10_000, 10_000]
  expect water.tree_count(joints) == 2
}

// The living joints that can be reached from this one.
fn flood(joints: [Joint], id: Int, edit found: List<Int>) {
  if joints[id].state != :living or found.has(id) { return }
  found.push(id)
  for next in neighbors(joints, id) { flood(joints, next, edit found) }
}

test "each joint gets an even share of its own part's water, to the milliliter" (
  pieces: List<Piece>,
  is_raining: Bool,
) {
  joints = assemble(pieces)
  water = flow(joints, is_raining)
  var trees = 0
  for id in 0..joints.size {
    var part = List<Int>()
    flood(joints, id, edit part)
    drawn = part.sum(other => water.drawn[other])
    expect part.sum(other => water.shares[other]) == drawn
    expect water.shares[id] - drawn / max(part.size, 1) is 0 | 1
    expect (water.shares[id] > 0) == (drawn > 0)
    if drawn > 0 and part.all(other => other >= id) { trees += 1 }
  }

  expect water.tree_count(joints) == trees
}
