// Putting a cut back.
part of grove

// Returns the numbering that it has undone, so each joint's number is now its entry in `old_ids`.
pub fn Grove.put_back(edit self, last: LastCut) -> ignorable Numbering {
  proved require has_lived_on(last, @tree.joints, @now)

  // If nothing else has happened, the cut leaves no trace.
  claim if last.is_all_that_happened(old self) { identical(self, last.before) }

  // It never turns the year back, and never takes a limb away, kills one or narrows a trunk.
  claim @now == old @now and spares_all(old @tree.joints, @tree.joints, result)
  claim every id, was in result.old_ids {
    if is_safe(old @tree.joints, id) { is_safe(@tree.joints, was) }
  } by {
    aging.stays_safe_within(old @tree.joints, @tree.joints, result)
  }

  // All the wood that the cut took returns, unless the first trunk has fallen since. A living
  // pillar does even then.
  claim has_returned(last, @tree.joints, @now) and has_its_pillar(last, @tree.joints)
  claim every id, was in last.before.tree.joints { @tree.joints[id].at == was.at }

  numbers = last.numbers.grown_to(@tree.joints.size)

  // Mending would give the same wood, but not the same shoots in the same order.
  if last.is_all_that_happened(self) {
    self = last.before
    return numbers
  }

  var mended = @kept()
  mended.put_back(last, numbers)
  self = Grove.restore(mended)

  // The fall may have kept a leading tip from returning, or left it stranded.
  if last.spans_the_fall(@now) { @crown.resprout(@tree) }
  numbers
}

fn KeptGrove.put_back(edit self, last: LastCut, numbers: Numbering) {
  proved require has_lived_on(last, @tree.joints, @now)
  proved require is_grown_from(numbers, last.numbers, @tree.joints.size)
  claim @now == old @now and spares_all(old @tree.joints, @tree.joints, numbers)
  claim has_returned(last, @tree.joints, @now) and has_its_pillar(last, @tree.joints)
  claim every id, was in last.before.tree.joints { @tree.joints[id].at == was.at }

  tree = last.mend(@tree, numbers, @now)
  @histories = last.histories_for(tree.joints, @tree.joints, @histories, numbers)
  @tree = tree
  @roots.renumber_back(numbers)
  @roots.recount(@tree.joints)
  for root in last.before.roots.hanging {
    if last.plan.takes_root(root.joint)
        and last.before.tree.joints[root.joint].root is :hanging(length) {
      @roots.put_back(edit @tree, root, length)
    }
  }

  @crown.shoots = @crown.shoots.map(shoot => Shoot { ..shoot, tip: numbers.old_ids[shoot.tip] })
  @crown.put_back(last.before.crown, last.plan.losses, @tree.joints)
}
