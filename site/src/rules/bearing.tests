import ../helpers/trees { Piece, assemble, level_limb, neighbors }

fn spares(joints: [Joint]) -> List<Int> {
  var holds: List<Hold?> = List.filled(joints.size, none)
  brace(joints, edit holds)
  holds.map(spare_of)
}

expect reach(0) == 0 and reach(250) == 400 and reach(1000) == 800

test "a piece adds its sideways run to the overhang, and an upright one adds 18 cm" {
  from = Point { x: 100, height: 400 }
  expect [56, 81, 83, 100, 117, 119, 144].map(x => lever(from, Point { x, height: 440 }))
    == [44, 19, 18, 18, 18, 19, 44]
}

test "dead wood bears as living wood does, and fallen wood bears nothing" {
  var joints = level_limb([:trunk(250), :bare, :bare, :bare])
  joints[0].state = :dead
  joints[1].state = :dead
  expect spares(joints) == [400, 300, 200, 100]
  joints[2].state = :fallen
  expect spares(joints) == [400, 300, -1, -1]
  joints[0].state = :fallen
  expect spares(joints) == [-1, -1, -1, -1]
}

test "a trunk bears a limb out to its reach, and no further" {
  expect spares(level_limb([:trunk(250), :bare, :bare, :bare, :bare, :bare]))
    == [400, 300, 200, 100, 0, -1]
}

test "a hanging root bears nothing, however long it is" {
  expect spares(level_limb([:trunk(40), :hanging(400), :hanging(400)])) == [160, 60, -1]
}

test "a pillar bears the limb on both sides of it" {
  expect spares(level_limb([:bare, :bare, :trunk(40), :bare, :bare])) == [-1, 60, 160, 60, -1]
}

test "a thin pillar takes nothing away from a stout one nearby" {
  expect spares(level_limb([:trunk(1000), :trunk(40), :bare])) == [800, 700, 600]
}

// Tries every path from a joint to a trunk.
fn search(joints: [Joint], id: Int, from: Int) -> Int {
  if joints[id].state == :fallen { return -1 }
  var best = if joints[id].root is :trunk(girth) { Int(reach(girth)) } else { -1 }
  for next in neighbors(joints, id) {
    if next == from { continue }
    best = max(best, search(joints, next, id) - lever(joints[id].at, joints[next].at))
  }

  best
}

test "bracing agrees with a search of every path" (pieces: List<Piece>) {
  joints = assemble(pieces)
  expect spares(joints) == List.filled_by(joints.size, id => search(joints, id, id))
}
