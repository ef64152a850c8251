// The grove, its clock and the camera. It holds nothing on the GPU, so it outlives a lost one.
import shading { Vec2 }
import ./camera { Camera }
import ./life/gardener
import ./life/grove { Event, Grove, ticks_per_second }
import ./life/last_cut { LastCut, Portion, has_lived_on, lacks_nothing }
import ./life/pruning { Plan, is_plan_for, takes_first_trunk }
import ./life/roots
import ./rules/cuts { Cut }
import ./rules/land { Ground }
import ./rules/wood { Point }

pub type Lens = load | water

pub data Settings {
  is_paused: Bool = false,
  is_hurried: Bool = false,
  has_gardener: Bool = false,
  lens: Lens? = none,
}

// A mouse or a finger is `at` a place, which runs from (0, 0) to (1, 1) across the window. The keys
// point at a height in the middle of the window, and slide the land under it. A cut that they've
// `stepped` to is chosen while it's near the middle, and one that's `held` is until another is.
pub type Pointer = at(Vec2) | keys(height: Int) | stepped(Cut) | held(Cut)

// `seconds` is how long the grove has lived, which the grove itself only counts in whole ticks.
pub type World {
  pub readonly grove: Grove,
  pub readonly seconds: F64,
  pub camera: Camera,
  pub settings: Settings = Settings {},
  pub pointer: Pointer? = none,
  pub readonly is_pruning: Bool = false,
  asked: Plan? = none,
  latest_cut: LastCut? = none,
}
  // While a cut is being `asked` about, nothing can change what it would take.
  claim if @asked is some(plan) { is_plan_for(plan, @grove.tree.joints) }
  claim if @latest_cut is some(last) { has_lived_on(last, @grove.tree.joints, @grove.now) }

// The joint that a root would drop from, and what it would land on.
pub data Aim { joint: Size, at: Point, ground: Ground }

pub fn World.new(seed: Size) -> World { World.of(Grove(seed)) }

pub fn World.of(take grove: Grove) -> World {
  World { seconds: F64(grove.now) / F64(ticks_per_second), grove, camera: Camera() }
}

pub fn World.ticks(self) -> F64 { @seconds * F64(ticks_per_second) }

pub fn World.advance(edit self, seconds: F64) -> ignorable List<Event> {
  // Neither time nor the gardener puts a cut back.
  claim Grove.undo_cut never called

  if @asked is not none { return [] }
  if not @settings.is_paused {
    @seconds += if @settings.is_hurried { seconds * 4 } else { seconds }
  }

  var events = List<Event>()
  while F64(@grove.now + 1) <= @ticks() {
    spec earlier = @grove
    events.append(@grove.tick())
    proof if @latest_cut is some(last) { last_cut.lives_on(last, earlier, @grove) }
    if @settings.has_gardener and gardener.choose(@grove) is some(joint) {
      _ = @grove.drop_root(joint)
    }
  }

  @camera.advance(F32(seconds), F32(@grove.crown.east - @grove.crown.west) / 100)
  events
}

pub fn World.aim(self) -> Aim? {
  if @is_pruning or @asked is not none { return none }
  (x, height) = try @pointed_place()
  joint = try roots.site_near(@grove.tree.joints, x, height)
  at = @grove.tree.joints[joint].at
  Aim { joint, at, ground: land.ground_at(at.x) }
}

// How far east and how high, in centimeters.
fn World.pointed_place(self) -> (Int, Int)? {
  match try @pointer {
    :at(uv) => {
      place = @camera.place_under(uv) * 100
      (try place.x.round().to_int(), try (-place.y).round().to_int())
    }
    :keys(height) => (@middle(), height)
    :stepped(cut) | :held(cut) => (@middle(), pruning.foot_of(@grove.tree.joints, cut))
  }
}

fn World.middle(self) -> Int { (@camera.x * 100).round().to_int_clamped() }

pub type Climb = stay | up | down

// The keys start at the ground, and climb from one limb to the next.
pub fn World.aim_by_keys(edit self, climb: Climb) {
  if @is_pruning { return @choose_by_keys(climb) }
  if @pointer is not some(:keys(_)) { @pointer = :keys(0) }
  (x, height) = @pointed_place() else return
  chosen = if @aim() is some(aim) { Int(aim.at.height) } else { height }
  levels = roots.levels_over(@grove.tree.joints, x)
  @pointer = :keys(match climb {
    :stay => height
    :up => levels.first_where(level => level > chosen) else height
    :down => levels.last_where(level => level < chosen) else 0
  })
}

pub fn World.drop_root(edit self) {
  if @aim() is some(aim) { _ = @grove.drop_root(aim.joint) }
}

pub fn World.set_pruning(edit self, is_on: Bool) {
  @let_go()
  @is_pruning = is_on
}

// A pointer mustn't go on naming a joint once the joints have been renumbered.
fn World.let_go(edit self) {
  match @pointer {
    some(:stepped(cut)) => @pointer = :keys(pruning.foot_of(@grove.tree.joints, cut))
    some(:held(_)) => @pointer = none
    else => {}
  }
}

// The cut that's marked.
pub fn World.choice(self) -> Cut? {
  claim if @asked is some(plan) { result == plan.cut }

  if @asked is some(plan) { return plan.cut }
  if not @is_pruning { return none }
  joints = @grove.tree.joints
  (x, height) = try @pointed_place()
  cut = match try @pointer {
    :held(held) => held
    :stepped(stepped) if (joints[stepped.id].at.x - x).abs() <= pruning.widest_miss => stepped
    else => try pruning.choice_near(joints, x, height)
  }

  // A root may have withered since it was chosen, or its limb fallen.
  if pruning.is_choice(joints, cut) { cut } else { none }
}

pub fn World.plan(self) -> Plan? { pruning.plan(@grove.tree, try @choice()) }

// The keys step through the choices one by one, since no place is nearest to some of them.
fn World.choose_by_keys(edit self, climb: Climb) {
  match @pointer {
    some(:held(cut)) => @pointer = :stepped(cut)
    some(:at(_)) | none => @pointer = :keys(0)
    else => {}
  }

  (x, height) = @pointed_place() else return
  joints = @grove.tree.joints
  choices = pruning.choices_over(joints, x)
  (below, above) = if choices.find_where(cut => cut == @choice()) is some(at) {
    (at - 1, at + 1)
  } else {
    lower = choices.count(cut => pruning.foot_of(joints, cut) < height)
    (lower - 1, lower)
  }

  match climb {
    :stay => {}
    :up => if choices.get(above) is some(cut) { @pointer = :stepped(cut) }
    :down => if choices.get(below) is some(cut) {
      @pointer = :stepped(cut)
    } else if height > 0 {
      @pointer = :keys(0)
    }
  }
}

// Chooses by a click or a tap, and returns whether that choice was marked already. Nothing else may
// be cut. For a finger, only an earlier tap counts.
pub fn World.press_at(edit self, uv: Vec2, is_finger: Bool) -> Bool {
  marked = if is_finger and @pointer is not some(:held(_)) { none } else { @choice() }
  @pointer = :at(uv)
  chosen = @choice() else return false
  if is_finger or chosen != marked { @pointer = :held(chosen) }
  chosen == marked
}

// The plan's cut stays marked, wherever the pointer goes, until it's made or declined.
pub fn World.ask_about(edit self, take plan: Plan) {
  proved require is_plan_for(plan, @grove.tree.joints)

  @pointer = :held(plan.cut)
  @asked = plan
}

pub fn World.decline(edit self) { @asked = none }

// Makes the cut that's marked, if there is one.
pub fn World.cut(edit self) -> Event? {
  // A cut that was asked about is the one that's made, and it takes just what was marked then.
  claim if old @asked is some(plan) {
    @latest_cut is some(last) and last.plan.cut == plan.cut and last.plan.losses == plan.losses
  }

  // It's this cut, and no earlier one, that can now be put back.
  claim if old @choice() is some(chosen) {
    @latest_cut is some(last)
      and last.plan.cut == chosen
      and identical(last.before, old @grove)
      and last.is_all_that_happened(@grove)
  }

  cut = try @choice()
  before = @grove.flow.tree_count(@grove.tree.joints)
  @asked = none
  @let_go()
  @latest_cut = last_cut.make(edit @grove, cut)
  after = @grove.flow.tree_count(@grove.tree.joints)
  if after > before { :split(after) } else { none }
}

pub fn World.can_put_back(self) -> Bool { @latest_cut is some(last) and last.is_recent(@grove.now) }

// Returns how much of the cut has returned, or none if there's no cut that can be put back.
pub fn World.put_back(edit self) -> Portion? {
  spec is_put_back = result is some(:all | :part)

  // Only the last cut is put back, only once, and only for ten years.
  claim (result is not none)
    == (old @asked is none
      and old @latest_cut is some(last)
      and old @grove.now < last.before.now + 10 * grove.ticks_per_year)
  claim if old @asked is none { (result is not none) == old @can_put_back() }
  claim if is_put_back { not @can_put_back() } else { identical(self, old self) }
  claim if old @asked is none
      and old @latest_cut is some(last)
      and last.is_all_that_happened(old @grove) {
    result == :all and identical(@grove, last.before)
  }

  claim @grove.now == old @grove.now and identical(@seconds, old @seconds)

  // It only says that the cut is back when all that it took has returned.
  claim if result == :all and old @latest_cut is some(last) {
    lacks_nothing(last, @grove.tree.joints)
  }

  // It never says that none could be if any limb is owed, which each is until the fall.
  claim if result == :nothing and old @latest_cut is some(last) {
    last.spans_the_fall(@grove.now)
      or takes_first_trunk(last.plan)
      or not last.plan.losses.has(true)
  }

  last = @latest_cut else return none
  if @asked is not none or not last.is_recent(@grove.now) { return none }
  var mended = @grove
  mended.undo_cut(last)
  portion = last.portion_in(mended.tree.joints, @grove.tree.joints)
  if portion == :nothing { return portion }

  @let_go()
  @latest_cut = none
  @grove = mended
  portion
}
