fn run_until(edit grove: Grove, year: Int) {
  while grove.year() < year { grove.tick() }
}

test "a seedling spreads both ways, and its leaders then wait at the limit of its one trunk" {
  var grove = Grove(each(1, 2, 3))
  run_until(edit grove, 30)

  // The trunk is 660 mm wide by now, and bears 649 cm. The stem uses 126 of those.
  expect grove.tree.joints[0].root == :trunk(660)
  expect -523 <= grove.crown.west < -430 and 430 < grove.crown.east <= 523
  leaders = grove.crown.shoots.filter(shoot => shoot.habit == :leader)
  expect leaders.size == 2 and leaders.all(shoot => grove.tree.spare(shoot.tip) < 50)
}
