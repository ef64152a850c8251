// Asking about the cut that's marked, making it, and putting it back.
part of world

pub fn World.plan(self) -> Plan? { pruning.plan(@grove.tree, try @choice()) }

// The plan's cut stays marked, wherever the pointer goes, until it's made or declined.
pub fn World.ask_about(edit self, take plan: Plan) {
  proved require is_plan_for(plan, @grove.tree.joints)

  @pointer = :held(plan.cut)
  @asked = plan
}

pub fn World.is_asking(self) -> Bool { @asked is not none }

pub fn World.decline(edit self) { @asked = none }

// Makes the cut that's marked, if there is one.
pub fn World.cut(edit self) -> Event? {
  // A cut that was asked about is the one that's made, and it takes just what was marked then.
  claim if old @asked is some(plan) {
    @latest_cut is some(last) and last.plan.cut == plan.cut and last.plan.losses == plan.losses
  }

  // It's this cut, and no earlier one, that can now be put back.
  claim if old @choice() is some(chosen) {
    @latest_cut is some(last)
      and last.plan.cut == chosen
      and identical(last.before, old @grove)
      and last.is_all_that_happened(@grove)
  }

  cut = try @choice()
  before = @grove.flow.tree_count(@grove.tree.joints)
  @asked = none
  @let_go()
  @latest_cut = last_cut.make(edit @grove, cut)
  after = @grove.flow.tree_count(@grove.tree.joints)
  if after > before { :split(after) } else { none }
}

pub fn World.can_put_back(self) -> Bool { @latest_cut is some(last) and last.is_recent(@grove.now) }

// Returns how much of the cut has returned, or none if there's no cut that can be put back.
pub fn World.put_back(edit self) -> Portion? {
  spec is_put_back = result is some(:all | :part)

  // Only the last cut is put back, only once, and only for ten years.
  claim (result is not none)
    == (old @asked is none
      and old @latest_cut is some(last)
      and old @grove.now < last.before.now + 10 * grove.ticks_per_year)
  claim if old @asked is none { (result is not none) == old @can_put_back() }
  claim if is_put_back { not @can_put_back() } else { identical(self, old self) }
  claim if old @asked is none
      and old @latest_cut is some(last)
      and last.is_all_that_happened(old @grove) {
    result == :all and identical(@grove, last.before)
  }

  claim @grove.now == old @grove.now and identical(@seconds, old @seconds)

  // It only says that the cut is back when all that it took has returned.
  claim if result == :all and old @latest_cut is some(last) {
    lacks_nothing(last, @grove.tree.joints)
  }

  // It never says that none could be if any limb is owed, which each is until the fall.
  claim if result == :nothing and old @latest_cut is some(last) {
    last.spans_the_fall(@grove.now)
      or takes_first_trunk(last.plan)
      or not last.plan.losses.has(true)
  }

  last = @latest_cut else return none
  if @is_asking() or not last.is_recent(@grove.now) { return none }
  var mended = @grove
  mended.undo_cut(last)
  portion = last.portion_in(mended.tree.joints, @grove.tree.joints)
  if portion == :nothing { return portion }

  @let_go()
  @latest_cut = none
  @grove = mended
  portion
}
