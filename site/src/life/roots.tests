import ../rules/cuts
import ../rules/wood { Point }
import ./past { Snapshot }

test "pointing at the ground chooses the lowest limb above, and pointing at a limb chooses it" {
  var joints = List.filled(stem_top + 1, Joint { at: Point { x: 0, height: 100 }, parent: 0 })
  joints.push(Joint { at: Point { x: 300, height: 800 }, parent: 7 })
  joints.push(Joint { at: Point { x: 320, height: 400 }, parent: 7 })
  expect site_near(joints, 300, -50) == 9
  expect site_near(joints, 320, 750) == 8
  expect site_near(joints, 471, 400) is none
  expect site_near(joints, 300, 1001) is none
  expect site_near(joints, 0, 100) is none

  joints[9].root = :hanging(10)
  expect site_near(joints, 300, -50) == 8
}

test "the pillar nearest a waiting tip thickens, though a stouter trunk bears the load" {
  var frame = Tree()
  frame.thicken([1900])
  for id in 0..10 {
    expect frame.extend(id, Point { x: (id + 1) * 40, height: 400 })
  }

  expect frame.drop_root(9) and frame.lower_root(9, 400) == :rooted
  frame.thicken(List.filled(11, 500))
  expect frame.trunk_under(10) == 0
  histories = List.filled(11, History { born: 0 })
  expect gains(frame, histories, [10], false)[9] > 0 and gains(frame, histories, [], false)[9] == 0
}

test "so does one that a leader is walking back from, in a grove that has been cut" {
  var frame = Tree()
  frame.thicken([1900])
  for id in 0..10 {
    expect frame.extend(id, Point { x: (id + 1) * 40, height: 400 })
  }

  for id in [8, 10] {
    expect frame.drop_root(id) and frame.lower_root(id, 400) == :rooted
  }

  frame.thicken([0, 0, 0, 0, 0, 0, 0, 0, 500, 0, 1000])
  frame.cut(cuts.Cut { id: 5, part: :joint })
  histories = List.filled(11, History { born: 0, at_last_cut: Snapshot { number: 8, mass: 40 } })
  expect frame.trunk_under(6) == 10
  expect gains(frame, histories, [6], true)[8] > 0 and gains(frame, histories, [], true)[8] == 0
}
