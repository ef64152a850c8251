import ../helpers/groves { drop_at, expect_the_same, grow_to, read_back }

test "a seedling spreads both ways, and its leaders then wait at the limit of its one trunk" {
  var grove = Grove(each(1, 2, 3))
  grow_to(edit grove, 30)

  // The trunk is 660 mm wide by now, and bears 649 cm. The stem uses 126 of those.
  expect grove.tree.joints[0].root == :trunk(660)
  fork = grove.tree.joints[crown.stem_top].at.x
  expect 430 < fork - grove.crown.west <= 523 and 430 < grove.crown.east - fork <= 523
  leaders = grove.crown.shoots.filter(shoot => shoot.habit == :leader)
  expect leaders.size == 2 and leaders.all(shoot => grove.tree.spare(shoot.tip) < 50)
}

fn events_in(edit grove: Grove, ticks: Int) -> List<Event> {
  var events = List<Event>()
  for _ in 0..ticks { events.append(grove.tick()) }
  events
}

test "a root changes nothing until it lands, and then lets its limb walk on" {
  var grove = Grove(1)
  grow_to(edit grove, 22)
  var untouched = copy grove
  joint = drop_at(edit grove, 400)
  while grove.tick().is_empty() {
    untouched.tick()
    expect grove.flow == untouched.flow and grove.tree.holds == untouched.tree.holds
  }

  expect grove.flow.drawn[joint] > 0
  grow_to(edit grove, 36)
  grow_to(edit untouched, 36)
  expect grove.crown.east > untouched.crown.east + 200
}

test "a root over the pond withers, and another can then be dropped" {
  var grove = Grove(1)
  grow_to(edit grove, 50)
  joint = drop_at(edit grove, -620)
  expect grove.roots.ready() == 2
  expect events_in(edit grove, 150) == [:root(:blocked(:pond))]
  expect grove.tree.joints[joint].root == :bare and grove.roots.ready() == 3
}

// The pond ends at -520 and the path begins at 480. Over each is a joint that's nearer the click
// than any on the soil.
test "a click on the last soil before a pond or a path grows a pillar" {
  var grove = Grove(1)
  grow_to(edit grove, 50)
  joint = drop_at(edit grove, each(-515, 472))
  expect events_in(edit grove, 150) == [:root(:rooted(joint))]
}

test "only three roots hang at once, and none from the first trunk" {
  var grove = Grove(1)
  grow_to(edit grove, 20)
  expect [7, 8, 9, 10, 11].map(joint => grove.drop_root(joint)) == [false, true, true, true, false]
}

test "a pillar that a leader strains grows stout, and one that's idle stays slender" {
  var grove = Grove(1)
  grow_to(edit grove, 22)
  (outer, inner) = (drop_at(edit grove, 400), drop_at(edit grove, 120))
  grow_to(edit grove, 80)
  expect grove.tree.joints[outer].root == :trunk(1100)
  expect grove.tree.joints[inner].root is :trunk(170..=500)
}

test "with no pillars, the whole tree dries out, dies and falls" {
  var grove = Grove(1)
  expect events_in(edit grove, 1879) == [:rain, :aged(:ailing)]
  expect grove.at_risk.all(is_lost => is_lost) and grove.flow.shares.all(share => share > 0)
  expect grove.tick() == [:aged(:dead)]
  expect grove.flow.shares.all(share => share == 0)

  size = grove.tree.joints.size
  grow_to(edit grove, 109)
  expect grove.tree.joints.count(joint => joint.state == :dead) == size == grove.tree.joints.size
  expect events_in(edit grove, 100) == [:aged(:fallen)]
  expect not grove.tree.joints.any(joint => joint.is_standing())
}

// Each of these seeds has a shoot that's due to lengthen in that very tick.
test "nothing grows in the tick in which its only trunk dies" {
  var grove = Grove(each(4, 31, 57, 58, 62, 73, 93))
  _ = events_in(edit grove, 1879)
  size = grove.tree.joints.size
  expect grove.tick() == [:aged(:dead)]
  expect grove.tree.joints.size == size
}

test "a root dropped after the trunk's death saves its own limb, just as the forecast says" {
  var grove = Grove(1)
  grow_to(edit grove, 100)
  joint = drop_at(edit grove, 400)
  expect grove.histories[joint].thirst == 100
  _ = events_in(edit grove, 199)
  expect grove.histories[joint].thirst == 0

  forecast = copy grove.at_risk
  expect grove.tick() == [:aged(:fallen)]
  expect grove.tree.joints[..forecast.size].map(other => not other.is_standing()) == forecast
  expect grove.flow.tree_count(grove.tree.joints) == 1 and grove.crown.west > -100

  // A new leader walks back across the clearing.
  grow_to(edit grove, 150)
  expect grove.straining_tips().size == 2
}

data Choice { joint: u16, ticks: u8 }

test "however roots are dropped, the grove's records keep up with its tree" (
  seed: u16,
  choices: [Choice; 12],
) {
  set_time_limit(2m)
  var grove = Grove(seed)
  for choice in choices {
    for _ in 0..Int(choice.ticks) + 150 { grove.tick() }
    joints = copy grove.tree.joints
    expect grove.flow == water.flow(grove.tree.joints, weather.is_raining(grove.now))
    expect grove.roots.hanging.size == joints.count(joint => joint.root is :hanging(_))
    if grove.stage() == :fallen {
      for id, joint in joints { expect joint.is_standing() == (grove.flow.shares[id] > 0) }
    }

    _ = grove.drop_root(joints.size - 1 - Int(choice.joint) % joints.size)
  }
}

// A tick depends on nothing but the grove, so an equal one grows on in just the same way.
test "a grove that's kept and brought back is equal to the one that was left" (
  seed: u16,
  choices: [Choice; 12],
) {
  set_time_limit(3m)
  var grove = Grove(seed)
  for choice in choices {
    expect_the_same(read_back(grove), grove)
    for _ in 0..Int(choice.ticks) + 150 { grove.tick() }
    size = grove.tree.joints.size
    _ = grove.drop_root(size - 1 - Int(choice.joint) % size)
    expect_the_same(read_back(grove), grove)
    for _ in 0..Int(choice.ticks) / 2 { grove.tick() }
  }
}
