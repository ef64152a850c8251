// Grows a limb east from a joint, half a meter at a time, as far as it will go toward `goal`.
fn stretch(edit tree: Tree, goal: Int) -> Int {
  loop {
    tip = tree.joints.size - 1
    x = tree.joints[tip].at.x
    if x >= goal or not tree.extend(tip, Point { x: x + 50, height: 400 }) { return x }
  }
}

fn thicken_all(edit tree: Tree, gain: Girth) { tree.thicken(List.filled(tree.joints.size, gain)) }

// A first trunk that reaches 4 meters, and a limb that has gone that far.
fn young_tree() -> Tree {
  var tree = Tree()
  thicken_all(edit tree, 190)
  expect stretch(edit tree, 2000) == 400
  tree
}

test "a limb waits until its root has reached soil, and goes further as the pillar thickens" {
  var tree = young_tree()
  expect tree.drop_root(8)
  expect tree.lower_root(8, 399) == :in_air
  expect stretch(edit tree, 2000) == 400

  expect tree.lower_root(8, 1) == :rooted
  expect stretch(edit tree, 2000) == 500
  thicken_all(edit tree, 220)
  expect stretch(edit tree, 2000) == 800
}

test "a root over a path or the tea stall stops there, and never becomes a trunk" {
  var tree = Tree()
  thicken_all(edit tree, 1900)
  expect stretch(edit tree, 1000) == 1000
  for (id, length) in [(12, 400), (20, 110)] {
    expect tree.drop_root(id)
    expect tree.lower_root(id, 1600) == :blocked
    expect tree.joints[id].root == :hanging(length)
  }
}

test "each trunk widens by its own gain, up to two meters, and other joints ignore theirs" {
  var tree = young_tree()
  expect tree.drop_root(2) and tree.drop_root(3) and tree.lower_root(3, 400) == :rooted
  tree.thicken([1800, 5, 6, 7, 0, 0, 0, 0, 0])
  expect tree.joints[..4].map(joint => joint.root) == [:trunk(2000), :bare, :hanging(0), :trunk(37)]
}

test "a joint has only one root, and a trunk can't be shed" {
  var tree = young_tree()
  expect tree.drop_root(3) and not tree.drop_root(3) and not tree.drop_root(0)
  tree.shed_root(3)
  tree.shed_root(0)
  expect tree.joints[3].root == :bare and tree.joints[0].has_trunk()
}

test "when the first trunk falls, a pillar keeps just the wood that it can bear" {
  var tree = young_tree()
  expect tree.drop_root(7) and tree.lower_root(7, 400) == :rooted
  tree.kill(0)
  expect tree.joints.all(joint => joint.is_standing())

  tree.drop_dead_wood()
  expect tree.joints.filter(joint => joint.is_standing()).map(joint => Int(joint.at.x))
    == [250, 300, 350, 400]
  expect not tree.extend(1, Point { x: 60, height: 450 })
}

test "a root that's still hanging saves nothing" {
  var tree = young_tree()
  expect tree.drop_root(7) and tree.lower_root(7, 399) == :in_air
  tree.kill(0)
  tree.drop_dead_wood()
  expect not tree.joints.any(joint => joint.is_standing())
}

fn standing_places(tree: Tree) -> List<Int> {
  tree.joints.filter(joint => joint.is_standing()).map(joint => Int(joint.at.x))
}

// The young tree, with a thin pillar at 3.5 meters that reaches 138 cm, and a root that hangs at
// 4.5.
fn propped_tree() -> Tree {
  var tree = young_tree()
  expect tree.drop_root(7) and tree.lower_root(7, 400) == :rooted
  expect stretch(edit tree, 2000) == 450 and tree.drop_root(9)
  tree
}

test "a cut brings down what no trunk can bear, on either side of it" {
  (id, part, left) = each(
    (7, cuts.Part.root, [0, 50, 100, 150, 200, 250, 300, 350, 400].list()),
    (7, cuts.Part.joint, [0, 50, 100, 150, 200, 250, 300].list()),
    (2, cuts.Part.joint, [0, 50, 250, 300, 350, 400, 450].list()),
    (9, cuts.Part.root, [0, 50, 100, 150, 200, 250, 300, 350, 400, 450].list()),
  )

  var tree = propped_tree()
  losses = tree.losses(Cut { id, part })
  tree.cut(Cut { id, part })
  expect standing_places(tree) == left
  expect tree.joints.map(joint => not joint.is_standing()) == losses
  expect (tree.joints[9].root == :hanging(0)) == (id == 2)
}

test "a dead trunk still bears, and a joint whose pillar was cut can take a root again" {
  var tree = propped_tree()
  tree.kill(0)
  tree.cut(Cut { id: 7, part: :root })
  expect standing_places(tree).size == 9 and tree.drop_root(7)
}
