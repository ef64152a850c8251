import ../helpers/groves {
  any_choice, cut_bare, drop_at, expect_one_leader_each_way, expect_the_same, glowing, grow_to,
  joint_at, pillar_joint, read_back, spread, standing, tend, tend_to, the_pillar, with_pillar,
}
import ../helpers/models { survivors }
import ../rules/wood { Point }
import ./grove { Grove }
import ./shade

test "pointing chooses the nearest joint, root or pillar within a meter, and a joint wins a tie" {
  var joints = List.filled(stem_top + 1, Joint { at: Point { x: 0, height: 100 }, parent: 0 })
  joints[0].root = :trunk(60)
  joints.push(Joint { at: Point { x: 300, height: 400 }, parent: 7, root: :trunk(30) })
  joints.push(Joint { at: Point { x: 400, height: 300 }, parent: 8, state: :dead })
  joints.push(Joint { at: Point { x: 700, height: 400 }, parent: 9, root: :hanging(150) })
  joints.push(Joint { at: Point { x: 900, height: 400 }, parent: 9, state: :fallen })
  expect choice_near(joints, 0, 100) is none and choice_near(joints, 900, 400) is none
  expect choice_near(joints, 200, 0) == Cut { id: 8, part: :root }
  expect choice_near(joints, 199, 0) is none and choice_near(joints, 300, -101) is none
  expect choice_near(joints, 300, 399) == Cut { id: 8, part: :root }
  expect choice_near(joints, 300, 400) == Cut { id: 8, part: :joint }
  expect choice_near(joints, 349, 300) == Cut { id: 8, part: :root }
  expect choice_near(joints, 350, 300) == Cut { id: 9, part: :joint }
  expect choice_near(joints, 760, 170) == Cut { id: 10, part: :root }
  expect choice_near(joints, 760, 169) is none
}

test "cutting the pillar in year 50 takes 20 joints of 157, and its joint takes a new root" {
  var grove = with_pillar(50)
  planned = plan(grove.tree, the_pillar(grove))
  expect planned.percent == 13 and planned.losses.count(is_marked => is_marked) == 20
  expect standing(grove).size == 8 + 157 and spread(grove) == 16

  grove.cut(planned.cut)
  expect standing(grove).size == 8 + 137 and spread(grove) == 13
  expect grove.flow.drawn.sum() == 121_000 and grove.drop_root(the_pillar(grove).id)
}

test "wood that's cut off on its own pillar lives on, with only that pillar's water" {
  var grove = with_pillar(50)
  expect plan(grove.tree, joint_at(grove, 159, 398)).percent == 1
  grove.cut(joint_at(grove, 159, 398))
  expect grove.flow.tree_count(grove.tree.joints) == 2 and spread(grove) == 16

  (east, west) =
    (grove.flow.shares.filter(ml => ml > 1500), grove.flow.shares.filter(ml => 0 < ml <= 1500))
  expect (east.size, east.sum()) == (47, 91_500) and (west.size, west.sum()) == (117, 121_000)
}

test "a side that has lost its leading tip gets a new one on its outermost limb" {
  var grove = with_pillar(50)
  expect plan(grove.tree, pillar_joint(grove)).percent == 29
  grove.cut(pillar_joint(grove))
  leaders = grove.crown.shoots.filter(shoot => shoot.habit == :leader)
  expect spread(grove) == 11 and leaders.size == 2
  expect grove.tree.joints[leaders[1].tip].at.x == grove.crown.east

  grow_to(edit grove, 60)
  expect glowing(grove) is [-9999..=-1, 1..=9999]
}

test "cutting the pillar in year 80 turns every limb gold, and nothing stands in year 110" {
  var grove = with_pillar(80)
  expect plan(grove.tree, the_pillar(grove)).percent == 6 and spread(grove) == 20
  expect shade.duration(grove, 1150) is not none
  grove.cut(the_pillar(grove))
  expect spread(grove) == 17 and shade.duration(grove, 1150) is none
  expect grove.at_risk.all(is_gold => is_gold)

  grow_to(edit grove, 110)
  expect standing(grove).is_empty()
}

test "the dead first trunk bears what the pillar did, but gives it no water" {
  var grove = with_pillar(100)
  expect plan(grove.tree, the_pillar(grove)).percent == 4
  grove.cut(the_pillar(grove))
  left = standing(grove).size
  grow_to(edit grove, 109)
  expect grove.flow.drawn.sum() == 0 and grove.flow.shares.sum() == 0
  expect standing(grove).size == left
}

test "once the first trunk has fallen, a cut can fell the wood on the stump's side" {
  var grove = with_pillar(120)
  expect plan(grove.tree, joint_at(grove, 272, 464)).percent == 54 and spread(grove) == 16
  grove.cut(joint_at(grove, 272, 464))
  expect plan(grove.tree, the_pillar(grove)).percent == 100 and spread(grove) == 8
  grove.cut(the_pillar(grove))
  expect standing(grove).is_empty() and grove.crown.shoots.is_empty()
}

test "cut roots are ready again, and a first trunk that's cut bare sprouts from its top" {
  var grove = Grove(1)
  grow_to(edit grove, 10)
  expect [20, 21, 22].map(id => grove.drop_root(id)) == [true, true, true]
  for _ in 0..5 { grove.tick() }
  expect plan(grove.tree, Cut { id: 21, part: :root }).percent == 0
  grove.cut(Cut { id: 21, part: :root })
  expect grove.roots.ready() == 1

  cut_bare(edit grove)
  expect grove.roots.ready() == 3 and standing(grove).size == 8
  grow_to(edit grove, 30)
  expect glowing(grove) is [-9999..=-400, 400..=9999]
}

test "a cut renumbers the joints, but a pillar goes on thickening to the same width" {
  var grove = with_pillar(30)
  idle = drop_at(edit grove, 100, height: 600)
  var uncut = copy grove
  numbers = grove.cut(Cut { id: 10, part: :joint })
  expect numbers.of(idle) < idle
  grow_to(edit grove, 60)
  grow_to(edit uncut, 60)
  expect grove.tree.joints[numbers.of(idle)].root == uncut.tree.joints[idle].root
}

test "a bare first trunk sprouts even when separate trees crowd it and have both leading tips" {
  var grove = Grove(each(1..=6))
  grow_to(edit grove, 20)
  for id in 12..16 {
    expect grove.drop_root(id)
    grow_to(edit grove, grove.year() + 4)
  }

  cut_bare(edit grove)
  grow_to(edit grove, grove.year() + 1)
  expect standing(grove).any(joint => joint.parent == 7)
  expect grove.crown.shoots.count(shoot => shoot.habit != :branch) == 2
}

test "visitors come back when the shade does" {
  var grove = with_pillar(80)
  grove.cut(pillar_joint(grove))
  expect shade.duration(grove, 1150) is none

  events = tend_to(edit grove, 110)
  expect events.has(:shaded(:tea_stall)) and shade.duration(grove, 1150) is not none
}

fn cut_as_the_model_does(edit grove: Grove, cut: Cut) {
  (spared, marked) = (survivors(grove.tree.joints, cut), plan(grove.tree, cut).losses)
  var expected = List<(Point, wood.State, wood.Root)>()
  for id, joint in grove.tree.joints {
    expect marked[id] == (joint.is_standing() and not spared[id])
    if spared[id] {
      expected.push((joint.at, joint.state, if id == cut.id { :bare } else { joint.root }))
    }
  }

  grove.cut(cut)
  expect standing(grove).map(joint => (joint.at, joint.state, joint.root)) == expected
  expect grove.roots.ready() == 3 - standing(grove).count(joint => joint.has_hanging_root())
}

data Step { choice: u16, is_root: Bool, ticks: u8 }

test "however it's cut, a grove agrees with a model, has a leader each way, and comes back" (
  seed: u16,
  steps: [Step; 16],
) {
  set_time_limit(3m)
  var grove = Grove(seed)
  for k, step in steps {
    tend(edit grove, Int(step.ticks) / 4 + 130)
    rooted = List
      .filled_by(grove.tree.joints.size, id => Cut { id, part: :root })
      .filter(cut => is_choice(grove.tree.joints, cut))
    number = Int(step.choice) + k * k
    cut = if step.is_root and not rooted.is_empty() {
      rooted[number % rooted.size]
    } else {
      any_choice(grove, number) else continue
    }

    cut_as_the_model_does(edit grove, cut)
    expect_the_same(read_back(grove), grove)
    expect_one_leader_each_way(grove)

    // What was worked out at the cut is kept up to date from then on.
    for _ in 0..10 { grove.tick() }
    expect_the_same(read_back(grove), grove)
  }
}
