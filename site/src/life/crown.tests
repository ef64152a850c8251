// A first trunk, and a limb that grows through these places.
fn tree_through(places: [Int]) -> Tree {
  var tree = Tree()
  tree.thicken([1940])
  for id in 0..stem_top { expect tree.extend(id, Point { x: 0, height: id * 44 + 44 }) }
  for x in places {
    expect tree.extend(tree.joints.size - 1, Point { x, height: 400 })
  }

  tree
}

fn leader_places(tree: Tree) -> List<Int> {
  var crown = Crown.restore(KeptCrown { shoots: [], seed: 1, rng: random.new(1) }, tree.joints)
  crown.regrow_after_cut(tree)
  crown.shoots.map(shoot => Int(tree.joints[shoot.tip].at.x))
}

// The pond runs from -520 to -1100, and the stoutest pillar reaches 839 cm.
test "a new leader starts from the outermost joint from which it could cross the pond" {
  expect leader_places(tree_through([-40, -500, -600, -700])) == [-700, -40]
  expect leader_places(tree_through([-40, -500, -600, -530, -700])) == [-700, -40]
  expect leader_places(tree_through([-40, -500, -650, -530, -700])) == [-650, -40]
}
