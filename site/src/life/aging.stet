// The first trunk's old age, and what becomes of the limbs that depend on it.
import ../rules/bearing { lever, longest_reach }
import ../rules/load_path { is_borne, is_supported, stays_supported, stays_supported_within }
import ../rules/numbering { Numbering }
import ../rules/sap_path { is_fed }
import ../rules/tree { Tree }
import ../rules/wood { Joint, keeps_frame }
import ./crown { stem_top }
import ./last_cut { spares_all }

pub const ailing_year = 75
pub const death_year = 95
pub const fall_year = 110

// A dead trunk gives no water, but bears its limbs until it falls.
pub type Stage = thriving | ailing | dead | fallen

pub fn stage_in(year: Int) -> Stage {
  if year >= fall_year { return :fallen }
  if year >= death_year { return :dead }
  if year >= ailing_year { :ailing } else { :thriving }
}

pub spec fn has_lost_stem(joints: [Joint]) -> Bool {
  every id in 0..min(stem_top + 1, joints.size) { joints[id].state != :living }
}

// Whether the first trunk is where it was planted, has no roots but its own, and has died and
// fallen if it's time that it had.
pub spec fn has_stem_for(stage: Stage, joints: [Joint]) -> Bool {
  joints.size > 0
    and joints[0].at.x == 0
    and joints[0].at.height == 0
    and joints[0].root is :trunk(_)
    and (if stage is :dead | :fallen { has_lost_stem(joints) })
    and every id in 0..min(stem_top + 1, joints.size) {
      (id == 0 or joints[id].root == :bare) and (stage != :fallen or not joints[id].is_standing())
    }
}

// Whether living pillars bear this joint, with no help from the first trunk or from dead wood.
pub spec fn is_safe(joints: [Joint], id: Int) -> Bool { is_supported(living_limbs(joints), id) }

spec fn living_limbs(joints: [Joint]) -> [Joint] {
  range_list(0, joints.size).map(id => if id > stem_top and joints[id].state == :living {
    joints[id]
  } else {
    Joint { ..joints[id], state: :fallen }
  })
}

pub fn enter(stage: Stage, edit tree: Tree) {
  proved require stage != :fallen or has_lost_stem(tree.joints)
  claim stage != :dead or has_lost_stem(tree.joints)
  claim tree.joints.size == old tree.joints.size
  claim every id, joint in old tree.joints {
    tree.joints[id] == Joint {
      ..joint,
      state: match stage {
        :thriving | :ailing => joint.state
        :dead => if id <= stem_top and joint.state == :living { :dead } else { joint.state }
        :fallen => if is_safe(old tree.joints, id) { :living } else { :fallen }
      },
    }
  }

  match stage {
    :thriving | :ailing => {}
    :dead => for id in 0..min(stem_top + 1, tree.joints.size) { tree.kill(id) }
    :fallen => tree.drop_dead_wood()
  }
}

// For each joint, whether it would be lost if the first trunk fell today.
pub fn forecast(tree: Tree) -> List<Bool> {
  claim is_forecast_of(result, tree.joints)

  var future = copy tree
  enter(:dead, edit future)
  enter(:fallen, edit future)
  future.joints.map(joint => not joint.is_standing())
}

pub spec fn is_forecast_of(at_risk: [Bool], joints: [Joint]) -> Bool {
  at_risk.size == joints.size and every id in 0..joints.size { at_risk[id] != is_safe(joints, id) }
}

// Safe wood stays safe for as long as none of it dies.
pub proof fn stays_safe(before: [Joint], after: [Joint]) {
  require spares_safe_wood(before, after)
  claim every id in 0..before.size {
    if is_safe(before, id) { is_safe(after, id) }
  }

  stays_supported(living_limbs(before), living_limbs(after))
}

// The same, when wood is put back among it.
pub proof fn stays_safe_within(small: [Joint], large: [Joint], numbers: Numbering) {
  require spares_all(small, large, numbers) and numbers.old_ids.get(stem_top) == stem_top
  claim every id, was in numbers.old_ids {
    if is_safe(small, id) { is_safe(large, was) }
  }

  stays_supported_within(living_limbs(small), living_limbs(large), numbers)
}

pub spec fn spares_safe_wood(before: [Joint], after: [Joint]) -> Bool {
  keeps_frame(before, after) and every id in 0..before.size {
    if is_safe(before, id) { after[id].state == :living }
  }
}

// The pillar that bears a safe joint waters it too.
pub proof fn safe_is_fed(joints: [Joint], id: Int) {
  require is_safe(joints, id)
  claim is_fed(joints, id)

  borne_is_fed(joints, id, 0, longest_reach)
}

proof fn borne_is_fed(joints: [Joint], id: Int, beyond: Int, steps: Int) {
  require is_borne(living_limbs(joints), id, beyond, steps)
  claim is_fed(joints, id)
  decreases max(steps, 0)

  limbs = living_limbs(joints)
  prove every next in 0..limbs.size {
    further = beyond + lever(limbs[id].at, limbs[next].at)
    if steps > 0 and is_borne(limbs, next, further, steps - 1) { is_fed(joints, next) }
  } by {
    further = beyond + lever(limbs[id].at, limbs[next].at)
    if steps > 0 and is_borne(limbs, next, further, steps - 1) {
      borne_is_fed(joints, next, further, steps - 1)
    }
  }
}
