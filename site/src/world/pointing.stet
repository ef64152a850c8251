// Where the mouse, a finger or the keys point, and the root or the cut that this chooses.
part of world

// A mouse or a finger is `at` a place, which runs from (0, 0) to (1, 1) across the window. The keys
// point at a height in the middle of the window, and slide the land under it. A cut that they've
// `stepped` to is chosen while it's near the middle, and one that's `held` is until another is.
pub type Pointer = at(Vec2) | keys(height: Int) | stepped(Cut) | held(Cut)

// The joint that a root would drop from, and what it would land on.
pub data Aim { joint: Size, at: Point, ground: Ground }

pub fn World.aim(self) -> Aim? {
  if @is_pruning or @is_asking() { return none }
  (x, height) = try @pointed_place()
  joint = try roots.site_near(@grove.tree.joints, x, height)
  at = @grove.tree.joints[joint].at
  Aim { joint, at, ground: land.ground_at(at.x) }
}

// How far east and how high, in centimeters.
fn World.pointed_place(self) -> (Int, Int)? {
  match try @pointer {
    :at(uv) => {
      place = @camera.place_under(uv) * 100
      (try place.x.round().to_int(), try (-place.y).round().to_int())
    }
    :keys(height) => (@middle(), height)
    :stepped(cut) | :held(cut) => (@middle(), pruning.foot_of(@grove.tree.joints, cut))
  }
}

fn World.middle(self) -> Int { (@camera.x * 100).round().to_int_clamped() }

pub type Climb = stay | up | down

// The keys start at the ground, and climb from one limb to the next.
pub fn World.aim_by_keys(edit self, climb: Climb) {
  if @is_pruning { return @choose_by_keys(climb) }
  if @pointer is not some(:keys(_)) { @pointer = :keys(0) }
  (x, height) = @pointed_place() else return
  chosen = if @aim() is some(aim) { Int(aim.at.height) } else { height }
  levels = roots.levels_over(@grove.tree.joints, x)
  @pointer = :keys(match climb {
    :stay => height
    :up => levels.first_where(level => level > chosen) else height
    :down => levels.last_where(level => level < chosen) else 0
  })
}

pub fn World.drop_root(edit self) {
  if @aim() is some(aim) { _ = @grove.drop_root(aim.joint) }
}

pub fn World.set_pruning(edit self, is_on: Bool) {
  @let_go()
  @is_pruning = is_on
}

// A pointer mustn't go on naming a joint once the joints have been renumbered.
fn World.let_go(edit self) {
  match @pointer {
    some(:stepped(cut)) => @pointer = :keys(pruning.foot_of(@grove.tree.joints, cut))
    some(:held(_)) => @pointer = none
    else => {}
  }
}

// The cut that's marked.
pub fn World.choice(self) -> Cut? {
  claim if @asked is some(plan) { result == plan.cut }

  if @asked is some(plan) { return plan.cut }
  if not @is_pruning { return none }
  joints = @grove.tree.joints
  (x, height) = try @pointed_place()
  cut = match try @pointer {
    :held(held) => held
    :stepped(stepped) if (joints[stepped.id].at.x - x).abs() <= pruning.widest_miss => stepped
    else => try pruning.choice_near(joints, x, height)
  }

  // A root may have withered since it was chosen, or its limb fallen.
  if pruning.is_choice(joints, cut) { cut } else { none }
}

// The keys step through the choices one by one, since no place is nearest to some of them.
fn World.choose_by_keys(edit self, climb: Climb) {
  match @pointer {
    some(:held(cut)) => @pointer = :stepped(cut)
    some(:at(_)) | none => @pointer = :keys(0)
    else => {}
  }

  (x, height) = @pointed_place() else return
  joints = @grove.tree.joints
  choices = pruning.choices_over(joints, x)
  (below, above) = if choices.find_where(cut => cut == @choice()) is some(at) {
    (at - 1, at + 1)
  } else {
    lower = choices.count(cut => pruning.foot_of(joints, cut) < height)
    (lower - 1, lower)
  }

  match climb {
    :stay => {}
    :up => if choices.get(above) is some(cut) { @pointer = :stepped(cut) }
    :down => if choices.get(below) is some(cut) {
      @pointer = :stepped(cut)
    } else if height > 0 {
      @pointer = :keys(0)
    }
  }
}

// Chooses by a click or a tap, and returns whether that choice was marked already. Nothing else may
// be cut. For a finger, only an earlier tap counts.
pub fn World.press_at(edit self, uv: Vec2, is_finger: Bool) -> Bool {
  marked = if is_finger and @pointer is not some(:held(_)) { none } else { @choice() }
  @pointer = :at(uv)
  chosen = @choice() else return false
  if is_finger or chosen != marked { @pointer = :held(chosen) }
  chosen == marked
}
