type Seconds = Int where 10 <= it <= 260

test "the keys can choose any joint that can take a root, and come back to the ground" (
  seed: u16,
  age: Seconds,
  choice: u16,
) {
  set_time_limit(2m)
  var world = World(seed)
  world.settings.has_gardener = true
  world.advance(F64(age))
  joints = copy world.grove.tree.joints
  free = joints[8..].filter(joint => joint.is_living() and joint.root == :bare)
  wanted = free[Int(choice) % free.size].at

  // The camera glides on while the grove is paused.
  world.settings.is_paused = true
  world.camera.glide_to(F32(wanted.x) / 100)
  world.advance(60)
  world.aim_by_keys(:stay)
  lowest = world.aim()
  var offered = List<Point>()
  for _ in 0..40 {
    if world.aim() is some(aim) { offered.push(aim.at) }
    world.aim_by_keys(:up)
  }

  expect offered.has(wanted)
  for _ in 0..40 { world.aim_by_keys(:down) }
  expect world.aim() == lowest
}
