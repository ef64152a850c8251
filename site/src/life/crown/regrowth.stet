// How a crown gets its leaders back, after the first trunk's fall or a cut.
part of crown

pub fn Crown.regrow_after_fall(edit self, tree: Tree, has_been_cut: Bool) {
  proved require are_on_tree(@shoots, tree.joints)
  claim are_on_tree(@shoots, tree.joints)

  @sky = Sky.around(tree.joints)
  places = tree.joints.filter(joint => joint.is_living()).map(joint => Int(joint.at.x))
  (@west, @east) = (places.min() else 0, places.max() else 0)
  @renew_leaders(tree, :low_and_far)

  // A pond or a roof may strand those. `Grove.has_been_cut` says why an uncut grove is let off.
  if has_been_cut { @renew_leaders(tree, :able_to_cross) }
}

pub fn Crown.regrow_after_cut(edit self, tree: Tree) {
  proved require are_on_tree(@shoots, tree.joints)
  claim are_on_tree(@shoots, tree.joints)

  // A bare first trunk sprouts a stem, since a branch would give up if separate trees crowded it.
  if has_bare_stem(tree.joints)
      and not @shoots.any(shoot => shoot.habit == :stem and tree.joints[shoot.tip].is_living()) {
    @shoots.push(Shoot { tip: stem_top, habit: :stem, heading: 0.0 })
  }

  @renew_leaders(tree, :able_to_cross)
}

// The shoots that were on a cut's `losses` grow again, if their wood has returned alive.
pub fn KeptCrown.resume_shoots(edit self, before: Crown, losses: [Bool], joints: [Joint]) {
  proved require are_on_tree(@shoots, joints)
  claim are_on_tree(@shoots, joints)

  returning = before.shoots.filter(shoot => losses[shoot.tip] and joints[shoot.tip].is_living())
  for edit shoot in @shoots {
    // A side that had no leader, as at the land's end, only has one because of the cut.
    side = side_of(shoot)
    is_stand_in = returning.any(other => leads(other, side)) or not before.has_leader(side)
    if shoot.habit == :leader and is_stand_in { shoot.habit = :branch }
  }

  @shoots.append(returning)
}

// What's looked for in a leader. The two often differ, so using one for both would reshape groves.
type Wanted = low_and_far | able_to_cross

// Drops the shoots that can't go on, and starts a leader on each side that's left without one.
fn Crown.renew_leaders(edit self, tree: Tree, wanted: Wanted) {
  proved require are_on_tree(@shoots, tree.joints)
  claim are_on_tree(@shoots, tree.joints)

  @shoots.retain(shoot => tree.joints[shoot.tip].is_living())
  if wanted == :able_to_cross {
    @shoots.retain(shoot => shoot.habit != :leader or can_cross(tree, shoot.tip, side_of(shoot)))
  }

  for side in [-1, 1] {
    if @has_leader(side) { continue }
    tip = site_for_leader(tree, side, wanted) else continue
    @shoots.push(Shoot { tip, habit: :leader, heading: F32(side) * 1.4 })
  }
}

fn site_for_leader(tree: Tree, side: Int, wanted: Wanted) -> Size? {
  joints = tree.joints
  living = List.filled_by(joints.size, id => id).filter(id => joints[id].is_living())
  match wanted {
    :low_and_far => living.max_by(id => joints[id].at.x * side * 2 - joints[id].at.height)

    // The outermost limb that can cross, or else the outermost, unless it's at the land's end.
    :able_to_cross => {
      first_site = if has_bare_stem(joints) { stem_top } else { stem_top + 1 }
      tip = try living
        .filter(id => id >= first_site)
        .max_by(id => (can_cross(tree, id, side), joints[id].at.x * side, -joints[id].at.height))
      if joints[tip].at.x * side < last_place { tip } else { none }
    }
  }
}

fn Crown.has_leader(self, side: Int) -> Bool { @shoots.any(shoot => leads(shoot, side)) }

fn leads(shoot: Shoot, side: Int) -> Bool { shoot.habit == :leader and side_of(shoot) == side }

// Whether a leader could walk from this joint to soil, given a stout pillar on the last soil behind
// it. A twig that has wandered to and fro over a pond has too little left, and would wait for ever.
fn can_cross(tree: Tree, id: Size, side: Int) -> Bool {
  x = tree.joints[id].at.x
  obstacle = land.obstacles.first_where(obstacle => obstacle.distance_to(x) == 0) else return true
  footing = tree.footing(id) else return false
  ahead = if side < 0 { x - obstacle.west } else { obstacle.east - x }
  tree.spare(footing) - tree.spare(id) + ahead + longest_step <= reach(stoutest_pillar)
}

fn has_bare_stem(joints: [Joint]) -> Bool {
  joints.size > stem_top
    and joints[stem_top].is_living()
    and not joints.any(joint => joint.parent == stem_top and joint.is_standing())
}
