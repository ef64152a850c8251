// What's remembered of the last cut, what putting it back has to achieve, and how much of it did
// come back. grove/mending.stet does the work.
import ../rules/cuts { Cut, after_cut }
import ../rules/numbering { Numbering, is_part_of }
import ../rules/wood { Joint, keeps_frame }
import ./aging { fall_year }
import ./crown { stem_top }
import ./grove { Grove, ticks_per_year }
import ./pruning { Plan, is_choice, is_plan_for, takes_first_trunk }
import ./roots { has_no_new_roots }

// A cut can be put back until this many years have passed.
pub const years_to_put_back = 10

// `left` is the wood just after the cut, which gave it its new `numbers`.
pub type LastCut {
  pub readonly before: Grove,
  pub readonly plan: Plan,
  pub readonly numbers: Numbering,
  pub readonly left: List<Joint>,
}
  // The plan, the numbers and what's left are all those of one cut.
  claim is_plan_for(@plan, @before.tree.joints)
  claim @numbers.new_ids.size == @plan.losses.size and @left.size == @numbers.old_ids.size
  claim every id in 0..=stem_top { @numbers.new_ids[id] == id }
  claim every new, was in @numbers.old_ids {
    @left[new] == @numbers.moved(after_cut(@before.tree.joints, @plan.cut, was))
  }
  claim every id, joint in @before.tree.joints {
    if joint.is_standing() and not @plan.losses[id] {
      @numbers.new_ids[id] is not none and @numbers.new_ids[joint.parent] is not none
    }
  }

// Whether these joints could be what the cut left, by the tick `now`. Only the fall takes any away.
pub spec fn has_lived_on(last: LastCut, joints: [Joint], now: Size) -> Bool {
  now >= last.before.now and keeps_frame(last.left, joints) and every id, joint in last.left {
    if joint.is_standing() {
      joints[id].is_standing() or last.spans_the_fall(now)
    } else {
      not joints[id].is_standing() and (joint.root != :bare or joints[id].root == :bare)
    }
  }
}

// A tick keeps that true. These requirements are among its claims.
pub proof fn lives_on(last: LastCut, earlier: Grove, later: Grove) {
  require has_lived_on(last, earlier.tree.joints, earlier.now) and later.now == earlier.now + 1
  require keeps_frame(earlier.tree.joints, later.tree.joints)
  require has_no_new_roots(earlier.tree.joints, later.tree.joints)
  require every id, joint in earlier.tree.joints {
    later.tree.joints[id].is_standing()
      == if later.now == fall_year * ticks_per_year {
        not earlier.at_risk[id]
      } else {
        joint.is_standing()
      }
  }

  claim has_lived_on(last, later.tree.joints, later.now)
}

// Makes a cut, and remembers it.
pub fn make(edit grove: Grove, cut: Cut) -> LastCut {
  require is_choice(grove.tree.joints, cut)
  claim identical(result.before, old grove) and result.plan.cut == cut
  claim result.is_all_that_happened(grove) and has_lived_on(result, grove.tree.joints, grove.now)

  before = copy grove
  numbers = grove.cut(cut)
  LastCut { plan: pruning.plan(before.tree, cut), before, numbers, left: grove.tree.joints }
}

pub fn LastCut.is_recent(self, now: Size) -> Bool {
  now - @before.now < years_to_put_back * ticks_per_year
}

// Whether no time has passed since the cut, and no root has been dropped.
pub fn LastCut.is_all_that_happened(self, grove: Grove) -> Bool {
  grove.now == @before.now and grove.tree.joints == @left
}

// Whether the first trunk has fallen since the cut.
pub fn LastCut.spans_the_fall(self, now: Size) -> Bool {
  @before.now < fall_year * ticks_per_year <= now
}

// Whether the `mended` wood has all that stands `today`, all that lives is still alive, and each
// hanging root is still there, unless one that has grown further has taken its place.
pub spec fn spares_all(today: [Joint], mended: [Joint], numbers: Numbering) -> Bool {
  is_part_of(today, mended, numbers) and every id, joint in today {
    other = mended[numbers.old_ids[id]]
    (if joint.is_living() { other.is_living() })
      and (if joint.is_standing() and joint.root is :hanging(was) {
        other.root is :trunk(_) or (other.root is :hanging(length) and length >= was)
      })
  }
}

// Whether all that the cut took is back as it was, but for its hanging roots. That isn't asked if
// the first trunk has fallen since, or if the cut took any of it.
pub spec fn has_its_limbs(last: LastCut, joints: [Joint], now: Size) -> Bool {
  before = last.before.tree.joints
  must_return = not last.spans_the_fall(now) and not takes_first_trunk(last.plan)
  before.size <= joints.size and every id, was in before {
    if must_return and last.plan.losses[id] {
      joints[id].at == was.at
        and joints[id].parent == was.parent
        and joints[id].state == was.state
        and (if was.root is :trunk(_) { joints[id].root == was.root })
    }
  }
}

// Whether the pillar that was cut, if any, stands again, at least as wide. A dead one may have
// fallen.
pub spec fn has_its_pillar(last: LastCut, joints: [Joint]) -> Bool {
  (was, joint) = (last.before.tree.joints[last.plan.cut.id], joints[last.plan.cut.id])
  if was.is_living() and was.root is :trunk(old_girth) {
    joint.is_living() and joint.at == was.at and joint.root is :trunk(girth) and girth >= old_girth
  }
}

// Whether every joint, pillar and hanging root that the cut took is back as it was, with no
// exceptions.
pub spec fn lacks_nothing(last: LastCut, joints: [Joint]) -> Bool {
  last.before.tree.joints.size <= joints.size and every id, was in last.before.tree.joints {
    is_there = joints[id].is_standing() and joints[id].at == was.at
    (if last.plan.losses[id] { is_there and joints[id].state == was.state })
      and (if was.root != :bare and (last.plan.losses[id] or id == last.plan.cut.id) {
        is_there and joints[id].root == was.root
      })
  }
}

pub type Portion = all | part | nothing

// How much of what the cut took is in the `mended` wood. A root or a pillar hasn't returned if its
// joint has kept a new one instead, even one that's just like it.
pub fn LastCut.portion_in(self, mended: [Joint], today: [Joint]) -> Portion {
  proved require @before.tree.joints.size <= mended.size
  proved require every id, was in @before.tree.joints { mended[id].at == was.at }
  claim if result == :all { lacks_nothing(self, mended) }
  claim if mended == @before.tree.joints and today == @left { result == :all }
  claim if result == :nothing {
    every id, was in @before.tree.joints {
      not (@plan.losses[id] and mended[id].state == was.state)
    }
  }

  var has_all = true, has_any = false
  for id, was in @before.tree.joints {
    if @plan.losses[id] {
      if mended[id].state == was.state { has_any = true } else { has_all = false }
    }

    if was.root != :bare and @plan.takes_root(id) {
      newer = if @numbers.new_ids[id] is some(new) { today[new].root } else { :bare }
      is_back = mended[id].is_standing() and mended[id].root == was.root and newer != was.root
      if is_back { has_any = true } else { has_all = false }
    }
  }

  if has_all { :all } else if has_any { :part } else { :nothing }
}
