import ../helpers/groves { let_gardener_choose }
import ../helpers/trees { neighbors }
import ./grove { Grove }
import ./roots

expect [74, 75, 94, 95, 109, 110].map(stage_in)
  == [:thriving, :ailing, :ailing, :dead, :dead, :fallen]

const fall_tick = 2200

// Walks out from each living pillar, and spares whatever it can bear.
fn doomed(joints: [Joint]) -> List<Bool> {
  var lost = List.filled(joints.size, true)
  for id, joint in joints {
    if joint.root is :trunk(girth) { spare(joints, id, id, 0, girth, edit lost) }
  }

  lost
}

fn spare(joints: [Joint], id: Int, from: Int, overhang: Int, girth: Int, edit lost: List<Bool>) {
  if id <= 7 or joints[id].state != :living or overhang * overhang > girth * 640 { return }
  lost[id] = false
  for next in neighbors(joints, id) {
    step = max((joints[next].at.x - joints[id].at.x).abs(), 18)
    if next != from { spare(joints, next, id, overhang + step, girth, edit lost) }
  }
}

// No limb may turn gold once it has been shown as safe.
fn watch_tick(edit grove: Grove) {
  shown = copy grove.at_risk
  grove.tick()
  for id, was_gold in shown { expect was_gold or not grove.at_risk[id] }
}

fn watch_fall(edit grove: Grove) {
  shown = copy grove.at_risk
  expect shown == doomed(grove.tree.joints)
  expect grove.tick().has(:aged(:fallen))
  for id, was_gold in shown {
    expect grove.tree.joints[id].state == if was_gold { :fallen } else { :living }
    expect was_gold == (grove.flow.shares[id] == 0)
  }
}

type Notice = Int where 1 <= it <= 2000
data Drop { joint: u16, ticks_before_fall: Notice }

test "the golden limbs fall and no others, wherever and whenever roots are dropped" (
  seed: u16,
  drops: [Drop; 8],
) {
  set_time_limit(3m)
  var grove = Grove(seed)
  while grove.now < fall_tick - 1 {
    watch_tick(edit grove)
    size = grove.tree.joints.size
    for drop in drops {
      if grove.now + drop.ticks_before_fall == fall_tick {
        _ = grove.drop_root(size - 1 - Int(drop.joint) % size)
      }
    }
  }

  watch_fall(edit grove)
}

test "the forecast comes true in a wide grove that the gardener stops tending" {
  set_time_limit(2m)
  var grove = Grove(each(1..=6))
  while grove.now < fall_tick - 1 {
    watch_tick(edit grove)
    if grove.year() < 60 { let_gardener_choose(edit grove) }
  }

  expect grove.tree.joints.count(joint => joint.has_trunk()) > 8
  watch_fall(edit grove)
}

// A limb with no pillar dies of thirst in tick 2160.
test "a root saves its limb if it lands a tick before the limb would die, and not if it's later" {
  lands_at = each(2159, 2160, fall_tick)
  var grove = Grove(each(1, 4))
  while grove.now < 2000 { watch_tick(edit grove) }
  limb = roots.site_near(grove.tree.joints, 400, 0) else panic("there's no limb over there")
  drops_at = lands_at - grove.tree.joints[limb].at.height.ceil_div(roots.descent)
  while grove.now < fall_tick - 1 {
    watch_tick(edit grove)
    if grove.now == drops_at { expect grove.drop_root(limb) }
  }

  watch_fall(edit grove)
  expect grove.tree.joints[limb].is_living() == (lands_at == 2159)
}
