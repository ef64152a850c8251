import ./helpers/groves { joint_at, pillar_joint, pillar_top, the_pillar }
import ./helpers/worlds { cut_in, pruning_world, uv_of }

type Seconds = Int where 10 <= it <= 260

test "the keys can choose any joint that can take a root, and come back to the ground" (
  seed: u16,
  age: Seconds,
  choice: u16,
) {
  set_time_limit(2m)
  var world = World(seed)
  world.settings.has_gardener = true
  world.advance(F64(age))
  joints = copy world.grove.tree.joints
  free = joints[8..].filter(joint => joint.is_living() and joint.root == :bare)
  wanted = free[Int(choice) % free.size].at

  // The camera glides on while the grove is paused.
  world.settings.is_paused = true
  world.camera.glide_to(F32(wanted.x) / 100)
  world.advance(60)
  world.aim_by_keys(:stay)
  lowest = world.aim()
  var offered = List<Point>()
  for _ in 0..40 {
    if world.aim() is some(aim) { offered.push(aim.at) }
    world.aim_by_keys(:up)
  }

  expect offered.has(wanted)
  for _ in 0..40 { world.aim_by_keys(:down) }
  expect world.aim() == lowest
}

test "the keys can choose every joint, root and pillar, even a root that has no length yet" {
  set_time_limit(2m)
  var world = pruning_world(each(50, 109))
  expect world.grove.drop_root(joint_at(world.grove, 272, 464).id)
  var offered = Set<Cut>()
  for x in -12..=14 {
    world.camera.glide_to(F32(x) * 1.5)
    world.advance(60)
    for climb in [Climb.down, :up] {
      for _ in 0..60 {
        world.aim_by_keys(climb)
        if world.choice() is some(cut) { offered.add(cut) }
      }
    }
  }

  expect offered.size == world.grove.tree.joints.size - 8 + 2
}

test "a click only cuts what was marked, and a tap only what an earlier tap chose" {
  var world = pruning_world(50)
  (pillar, joint) = (uv_of(world, pillar_top.x, 200), uv_of(world, 159, 398))
  expect not world.press_at(pillar, false) and world.press_at(pillar, false)
  world.pointer = :at(joint)
  expect world.press_at(joint, false)

  expect not world.press_at(joint, true) and not world.press_at(pillar, true)
  expect world.choice() == the_pillar(world.grove)
  expect world.press_at(uv_of(world, 330, 20), true)
  expect not world.press_at(uv_of(world, 0, 100), true) and world.choice() is none
  expect not world.press_at(pillar, true)
}

test "a chosen root that withers is no longer chosen, and nothing is cut in its place" {
  var world = pruning_world(50)
  over_pond = roots.site_near(world.grove.tree.joints, -620, 0) else panic("there's no limb")
  expect world.grove.drop_root(over_pond)
  world.pointer = :held(Cut { id: over_pond, part: :root })
  expect world.choice() is not none
  world.settings.is_paused = false
  world.advance(15)
  before = copy world.grove.tree
  expect world.choice() is none and world.cut() is none and world.grove.tree == before
}

test "only a cut that adds a tree that has water is news" {
  (year, x, height, news) =
    each((50, 159, 398, some(Event.split(2))), (50, 315, 472, none), (100, 159, 398, none))

  var world = pruning_world(year)
  world.pointer = :held(joint_at(world.grove, x, height))
  expect world.cut() == news and world.pointer is none
}

test "a cut can be put back once, until the very tick in which ten years have passed" {
  var world = pruning_world(50)
  expect not world.can_put_back() and world.put_back() is none
  world.settings.is_paused = false
  world.advance(0.75)
  cut_in(edit world, the_pillar(world.grove))

  // The gardener never puts it back.
  world.settings.has_gardener = each(false, true)
  ticks = each(0, 199, 200)
  while world.grove.now < 1007 + ticks { world.advance(0.05) }
  expect world.can_put_back() == (ticks < 200)
  cut_tree = copy world.grove.tree
  expect world.put_back() == (if ticks < 200 { some(Portion.all) } else { none })
  expect (world.grove.tree == cut_tree) == (ticks == 200)

  tree = copy world.grove.tree
  expect not world.can_put_back() and world.put_back() is none and world.grove.tree == tree
}

test "putting back renumbers the joints, so a choice isn't left to name another joint" {
  var world = pruning_world(50)
  cut_in(edit world, pillar_joint(world.grove))
  world.pointer = :held(Cut { id: world.grove.tree.joints.size - 1, part: :joint })
  expect world.put_back() == :all and world.choice() is none and world.is_pruning
}
