// Putting a cut back, in a grove that may have lived on since. `World.put_back` decides whether to.
// Joints go by the numbers that they had before the cut, and those that are newer come after them.
part of grove

// Returns the numbering that it has undone, so each joint's number is now its entry in `old_ids`.
pub fn Grove.undo_cut(edit self, last: LastCut) -> ignorable Numbering {
  proved require has_lived_on(last, @tree.joints, @now)

  // If nothing else has happened, the cut leaves no trace.
  claim if last.is_all_that_happened(old self) { identical(self, last.before) }

  // It never turns the year back, and never takes a limb away, kills one or narrows a trunk.
  claim @now == old @now and spares_all(old @tree.joints, @tree.joints, result)
  claim every id, was in result.old_ids {
    if is_safe(old @tree.joints, id) { is_safe(@tree.joints, was) }
  } by {
    aging.stays_safe_within(old @tree.joints, @tree.joints, result)
  }

  // All the wood that the cut took returns, unless the first trunk has fallen since. A living
  // pillar does even then.
  claim has_its_limbs(last, @tree.joints, @now) and has_its_pillar(last, @tree.joints)
  claim every id, was in last.before.tree.joints { @tree.joints[id].at == was.at }

  numbers = last.numbers.grown_to(@tree.joints.size)

  // Mending would give the same wood, but not the same shoots in the same order.
  if last.is_all_that_happened(self) {
    self = last.before
    return numbers
  }

  var mended = @kept()
  mended.mend(last, numbers)
  self = Grove.restore(mended)

  // The fall may have kept a leading tip from returning, or left it stranded.
  if last.spans_the_fall(@now) { @crown.regrow_after_cut(@tree) }
  numbers
}

// Brings back the wood and the pillar, then the hanging roots, and then the shoots.
fn KeptGrove.mend(edit self, last: LastCut, numbers: Numbering) {
  proved require has_lived_on(last, @tree.joints, @now)
  proved require is_grown_from(numbers, last.numbers, @tree.joints.size)
  claim @now == old @now and spares_all(old @tree.joints, @tree.joints, numbers)
  claim has_its_limbs(last, @tree.joints, @now) and has_its_pillar(last, @tree.joints)
  claim every id, was in last.before.tree.joints { @tree.joints[id].at == was.at }

  tree = mended_tree(last, @tree, numbers, @now)
  @histories = mended_histories(last, tree.joints, @tree.joints, @histories, numbers)
  @tree = tree
  @roots.renumber_back(numbers)
  @roots.recount(@tree.joints)
  for root in last.before.roots.hanging {
    if last.plan.takes_root(root.joint)
        and last.before.tree.joints[root.joint].root is :hanging(length) {
      @roots.rehang(edit @tree, root, length)
    }
  }

  @crown.shoots = @crown.shoots.map(shoot => Shoot { ..shoot, tip: numbers.old_ids[shoot.tip] })
  @crown.resume_shoots(last.before.crown, last.plan.losses, @tree.joints)
}

// Today's tree, with the wood and the pillar that the cut took, as far as its trunks can bear them.
fn mended_tree(last: LastCut, today: Tree, numbers: Numbering, now: Size) -> Tree {
  proved require has_lived_on(last, today.joints, now)
  proved require is_grown_from(numbers, last.numbers, today.joints.size)
  claim spares_all(today.joints, result.joints, numbers)
  claim has_its_limbs(last, result.joints, now) and has_its_pillar(last, result.joints)

  // It moves no joint, leaves the first trunk alone, and gives no root or life that isn't owed.
  claim every id, was in last.before.tree.joints { result.joints[id].at == was.at }
  claim every id in 0..=stem_top {
    result.joints[id].state == today.joints[id].state
      and result.joints[id].root == today.joints[id].root
  }

  claim every id, joint in result.joints {
    if joint.root is :hanging(_) {
      numbers.new_ids[id] is some(new) and today.joints[new].root == joint.root
    }
  }

  claim every id, joint in result.joints {
    if joint.is_living() {
      (numbers.new_ids[id] is some(new) and today.joints[new].is_living())
        or (id < last.before.tree.joints.size and last.before.tree.joints[id].is_living())
    }
  }

  before = last.before.tree.joints
  joints = List.filled_by(numbers.new_ids.size, id => {
    joint = if numbers.new_ids[id] is some(new) {
      numbers.moved_back(today.joints[new])
    } else {
      Joint { ..before[id], state: :fallen, root: :bare }
    }

    if is_owed(last, id, now) { mended_joint(before[id], joint) } else { joint }
  })

  prove is_tree(joints)
  prove every joint in joints { is_well_rooted(joint) }

  // Adding wood takes no support away, so nothing that stands today falls.
  prove spares_all(today.joints, joints, numbers)
  proof every_limb_is_supported(today)
  proof stays_supported_within(today.joints, joints, numbers)

  // Until the fall, all that bore the cut wood is still there to bear it.
  proof every_limb_is_supported(last.before.tree)
  prove if not last.spans_the_fall(now) and not takes_first_trunk(last.plan) {
    every id, was in before {
      if was.is_standing() { is_supported(joints, id) }
    }
  } by {
    prove keeps_supported_wood(before, joints)
    stays_supported(before, joints)
  }

  Tree.of(joints)
}

// Whether a joint is owed its wood or its pillar. Dead wood isn't, if it would have fallen since.
fn is_owed(last: LastCut, id: Size, now: Size) -> Bool {
  was = last.before.tree.joints.get(id) else return false
  is_taken = last.plan.losses[id] or (id == last.plan.cut.id and was.has_trunk())
  is_taken and id > stem_top and (was.is_living() or not last.spans_the_fall(now))
}

// A pillar needs its joint, so that comes back too, even if it has died or fallen since.
fn mended_joint(was: Joint, joint: Joint) -> Joint {
  Joint {
    ..was,
    state: if joint.is_living() { :living } else { was.state },
    root: if is_stouter(was.root, joint.root) { was.root } else { joint.root },
  }
}

fn is_stouter(root: Root, other: Root) -> Bool {
  :trunk(girth) = root else return false
  other is not :trunk(others) or girth > others
}

// The histories of the `mended` joints. Each keeps its look, and any that has returned has the
// thirst that it had.
fn mended_histories(
  last: LastCut,
  mended: [Joint],
  today: [Joint],
  histories: [History],
  numbers: Numbering,
) -> List<History> {
  still_lost = List.filled_by(
    last.plan.losses.size,
    id => last.plan.losses[id] and not mended[id].is_standing(),
  )
  snapshots = looks.before_cut(last.before, still_lost)
  List.filled_by(mended.size, id => {
    history = if numbers.new_ids[id] is some(new) and today[new].state == mended[id].state {
      histories[new]
    } else {
      last.before.histories[id]
    }

    History {
      ..history,
      at_last_cut: snapshots.get(id) else Snapshot { number: u16(numbers.of(id)), mass: 0 },
    }
  })
}
