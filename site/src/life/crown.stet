// The tree's growth: shoots lengthen as their water allows, and buds break where there's room.
// What it does after losing wood is in crown/regrowth.stet.
import random { Rng }
import ../rules/bearing { lever, reach }
import ../rules/land
import ../rules/sap_path { is_fed, stays_fed }
import ../rules/tree { Tree }
import ../rules/wood { Joint, Point }
import ./roots { stoutest_pillar }
import ./shoots { Habit, Shoot, has_room, step_from }
import ./sky { Sky }

part crown/regrowth

// The first trunk is made of the joints up to this one.
pub const stem_top = 7

// A leader ends its walk here, which leaves room for its twigs.
pub const last_place = land.edge - 250

const progress_per_step = 1000
const longest_step = shoots.step_length.to_int_clamped()

// `west` and `east` are the ends of the standing wood.
pub type Crown {
  pub readonly shoots: List<Shoot>,
  pub readonly sky: Sky,
  pub readonly west: Int = 0,
  pub readonly east: Int = 0,
  seed: Size,
  rng: Rng,
}

pub fn Crown.new(seed: Size) -> Crown {
  stem = Shoot { tip: 0, habit: :stem, heading: 0.0, progress: progress_per_step }
  Crown { shoots: [stem], sky: Sky.around([]), seed, rng: random.new(seed) }
}

// The part of a crown that doesn't follow from the wood.
pub data KeptCrown { shoots: List<Shoot>, seed: Size, rng: Rng }

pub fn Crown.kept(self) -> KeptCrown { KeptCrown { shoots: @shoots, seed: @seed, rng: @rng } }

pub fn Crown.restore(take kept: KeptCrown, joints: [Joint]) -> Crown {
  places = joints.filter(joint => joint.is_standing()).map(joint => Int(joint.at.x))
  Crown {
    shoots: kept.shoots,
    // The foot of the first trunk never grew, so it was never added to the sky.
    sky: Sky.around(joints[1..]),
    west: places.min() else 0,
    east: places.max() else 0,
    seed: kept.seed,
    rng: kept.rng,
  }
}

pub spec fn are_on_tree(shoots: [Shoot], joints: [Joint]) -> Bool {
  every shoot in shoots { shoot.tip < joints.size }
}

// Whether a shoot has reached the limit of its supports.
fn is_waiting(shoot: Shoot, tree: Tree) -> Bool { shoot.needs > tree.spare(shoot.tip) }

// The tips of the leaders that are at the limit of their supports, or within two steps of it.
pub fn Crown.straining(self, tree: Tree) -> List<Size> {
  @shoots
    .filter(shoot => shoot.habit == :leader and tree.spare(shoot.tip) < 2 * longest_step)
    .map(shoot => shoot.tip)
}

// Whether the only change is new wood, all of which has water.
spec fn has_sprouted(before: [Joint], after: [Joint]) -> Bool {
  before.size <= after.size
    and (every id in 0..before.size { after[id] == before[id] })
    and (every id in before.size..after.size { after[id].root == :bare and is_fed(after, id) })
}

// `shares` has the water for each joint that the tree has at the start.
pub fn Crown.grow(edit self, edit tree: Tree, shares: [Int]) {
  proved require shares.size == tree.joints.size
  proved require every id in 0..shares.size { shares[id] == 0 or is_fed(tree.joints, id) }
  claim has_sprouted(old tree.joints, tree.joints) and are_on_tree(@shoots, tree.joints)

  for shoot in @shoots.take() {
    // Each shoot only adds wood, and is put back with a tip that's on the tree.
    invariant has_sprouted(old tree.joints, tree.joints) and are_on_tree(@shoots, tree.joints)
    invariant every id in 0..shares.size { shares[id] == 0 or is_fed(tree.joints, id) }

    if not tree.joints[shoot.tip].is_living() { continue }
    progress = min(shoot.progress + pace(shares[shoot.tip]), progress_per_step)
    if progress < progress_per_step or shares[shoot.tip] == 0 or is_waiting(shoot, tree) {
      @shoots.push(Shoot { ..shoot, progress })
    } else {
      spec before = tree.joints
      @lengthen(edit tree, Shoot { ..shoot, progress })
      proof stays_fed(before, tree.joints)
    }
  }

  for _ in 0..=shares.size / 60 {
    id = @rng.below(shares.size)
    if id > stem_top and shares[id] > 0 { @try_bud(id, tree.joints[id].at) }
  }
}

fn pace(share: Int) -> Int {
  if share == 0 { 0 } else { 60 + min(share, 1500) / 20 }
}

fn Crown.lengthen(edit self, edit tree: Tree, shoot: Shoot) {
  proved require shoot.tip < tree.joints.size and is_fed(tree.joints, shoot.tip)
  proved require are_on_tree(@shoots, tree.joints)
  claim has_sprouted(old tree.joints, tree.joints) and are_on_tree(@shoots, tree.joints)

  from = tree.joints[shoot.tip].at
  heading = shoot.choose_heading(from, @sky, @seed)
  if shoot.habit == :branch and not @is_open(from, heading, 1.15) { return }

  to = step_from(from, heading)
  if not tree.extend(shoot.tip, to) {
    @shoots.push(Shoot { ..shoot, needs: lever(from, to) })
    return
  }

  proof stays_fed(old tree.joints, tree.joints)
  @sky.add(to)
  (@west, @east) = (min(@west, to.x), max(@east, to.x))
  tip = tree.joints.size - 1
  if tip == stem_top {
    @fork_the_stem()
  } else {
    @shoots.push(Shoot { tip, habit: habit_at(shoot, tip, to), heading })
  }
}

// A leader becomes a branch at the end that it's walking to, though it may start from the other.
// A sprout from the first trunk's top does after one step.
fn habit_at(shoot: Shoot, tip: Size, at: Point) -> Habit {
  match shoot.habit {
    :leader if at.x * side_of(shoot) < last_place => :leader
    :stem if tip < stem_top => :stem
    else => :branch
  }
}

fn side_of(shoot: Shoot) -> Int {
  if shoot.heading < 0.0 { -1 } else { 1 }
}

fn Crown.fork_the_stem(edit self) {
  for side in [F32(-1.0), 1.0] {
    @shoots.push(Shoot { tip: stem_top, habit: :leader, heading: side * 1.1 })
    @shoots.push(Shoot { tip: stem_top, habit: :branch, heading: side * 0.2, progress: 500 })
  }
}

fn Crown.try_bud(edit self, id: Size, at: Point) {
  heading = F32(@rng.float() - 0.5) * 2.6
  if @is_open(at, heading, 0.8) and not @shoots.any(shoot => shoot.tip == id) {
    @shoots.push(Shoot { tip: id, habit: :branch, heading })
  }
}

fn Crown.is_open(self, at: Point, heading: F32, most_crowding: F32) -> Bool {
  at.height < shoots.ceiling(at.x, @west, @east, @seed)
    and has_room(at, heading, @sky, most_crowding)
}
