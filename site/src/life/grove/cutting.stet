// Making a cut. Choosing one is in life/pruning.stet.
part of grove

// Returns the joints' new numbers.
pub fn Grove.cut(edit self, cut: Cut) -> ignorable Numbering {
  require is_choice(@tree.joints, cut)
  claim @now == old @now

  // Every joint that's left is an old one, as the cut left it, and none that stands is missing.
  claim result.new_ids.size == old @tree.joints.size and @tree.joints.size == result.old_ids.size
  claim every new, was in result.old_ids {
    @tree.joints[new] == result.moved(after_cut(old @tree.joints, cut, was))
  }

  claim every id, joint in old @tree.joints {
    if joint.is_standing() and not is_lost(old @tree.joints, cut, id) {
      result.new_ids[id] is not none and result.new_ids[joint.parent] is not none
    }
  }

  // The first trunk's joints keep their numbers.
  claim every id in 0..=stem_top { result.new_ids[id] == id }

  var left = @kept()
  left.cut(cut, looks.before_cut(self, @tree.losses(cut)))
  numbers = left.forget_cut_wood()

  // All else is worked out just as it is after a reload, so the two can't differ.
  self = Grove.restore(left)
  @crown.regrow_after_cut(@tree)
  numbers
}

fn KeptGrove.cut(edit self, cut: Cut, snapshots: [Snapshot]) {
  proved require is_choice(@tree.joints, cut) and snapshots.size == @tree.joints.size
  claim @now == old @now and @tree.joints.size == old @tree.joints.size
  claim every id in 0..@tree.joints.size {
    @tree.joints[id] == after_cut(old @tree.joints, cut, id)
  }

  @tree.cut(cut)
  @roots.recount(@tree.joints)
  @histories =
    List.filled_by(@histories.size, id => History { ..@histories[id], at_last_cut: snapshots[id] })
}

// Without this, a grove that's cut and regrown would get ever larger and slower. Wood that fell
// with the first trunk stays, since that only happens once.
fn KeptGrove.forget_cut_wood(edit self) -> Numbering {
  claim @now == old @now and spares_standing_wood(result, old @tree.joints)
  claim @tree.joints.size == result.old_ids.size
  claim every new, was in result.old_ids {
    @tree.joints[new] == result.moved((old @tree.joints)[was])
  }

  claim every id in 0..min(stem_top + 1, old @tree.joints.size) { result.new_ids[id] == id }

  var wanted = List.filled(@tree.joints.size, false)
  for id, joint in @tree.joints {
    invariant wanted.size == @tree.joints.size and every done, other in @tree.joints[..id] {
      if other.is_standing() or other.root != :bare { wanted[done] and wanted[other.parent] }
    }

    if looks.is_cut_away(joint, @histories[id]) and joint.root == :bare { continue }
    wanted[id] = true
    wanted[joint.parent] = true
  }

  numbers = Numbering(wanted, stem_top + 1)
  @tree.renumber(numbers)
  @roots.renumber(numbers)
  @histories = numbers.old_ids.map(id => @histories[id])
  @crown.shoots =
    @crown.shoots.filter_map(shoot => Shoot { ..shoot, tip: try numbers.new_ids[shoot.tip] })
  numbers
}
