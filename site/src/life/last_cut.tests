import ../helpers/groves {
  any_choice, drop_at, expect_one_leader_each_way, expect_the_same, glowing, grow_to, joint_at,
  pillar_joint, pillar_top, read_back, spread, standing, tend, tend_across, the_pillar, with_pillar,
}
import ../helpers/models { survivors }
import ../rules/wood { Point, Root }

fn liters(grove: Grove) -> Int { grove.flow.drawn.sum() / 1000 }

fn pillars(grove: Grove) -> List<Root> {
  grove.tree.joints[1..].filter(joint => joint.has_trunk()).map(joint => joint.root)
}

fn tree_count(grove: Grove) -> Int { grove.flow.tree_count(grove.tree.joints) }

fn undo_and_measure(edit grove: Grove, last: LastCut) -> Portion {
  today = copy grove.tree.joints
  grove.undo_cut(last)
  last.portion_in(grove.tree.joints, today)
}

test "a pillar that's put back at once grows on as if it had never been cut" {
  var grove = with_pillar(50)
  last = make(edit grove, the_pillar(grove))
  expect (spread(grove), liters(grove)) == (13, 121)
  grove.undo_cut(last)
  expect (spread(grove), liters(grove)) == (16, 212)

  grow_to(edit grove, 80)
  expect (spread(grove), liters(grove)) == (20, 306)
  expect_the_same(grove, with_pillar(80))
}

test "any cut that's put back at once leaves no trace, even in a grove that was cut before" {
  set_time_limit(2m)
  var grove = Grove(each(1, 2))
  for k in 0..24 {
    tend(edit grove, 115)
    uncut = copy grove
    cut = any_choice(grove, k * k * 7 + 3) else continue
    last = make(edit grove, cut)
    if k % 5 == 4 { continue }
    grove.undo_cut(last)
    expect_the_same(grove, uncut)
  }
}

test "trees that a cut parted are one again, however long they were apart" {
  var grove = with_pillar(50)
  last = make(edit grove, joint_at(grove, 159, 398))
  year = each(50, 55)
  grow_to(edit grove, year)
  expect tree_count(grove) == 2
  apart = standing(grove).size
  grove.undo_cut(last)
  expect tree_count(grove) == 1 and standing(grove).size == apart + 1
  expect grove.flow.shares.all(share => share > 0)
  if year == 50 {
    expect grove.flow.shares.size == 165 and liters(grove) == 212
  }
}

test "three years on, the pillar returns as wide as it was, and a new root still hangs" {
  var grove = with_pillar(50)
  last = make(edit grove, the_pillar(grove))
  grow_to(edit grove, 53)
  drop_at(edit grove, -300)
  expect (spread(grove), liters(grove)) == (14, 127)
  grove.undo_cut(last)
  expect (grove.year(), spread(grove), liters(grove), grove.roots.ready()) == (53, 17, 218, 2)
  expect pillars(grove) == pillars(last.before)
  expect_the_same(read_back(grove), grove)
}

test "the old pillar takes the place of a new root, or of a thinner pillar" {
  var grove = with_pillar(50)
  last = make(edit grove, the_pillar(grove))
  expect grove.drop_root(the_pillar(grove).id)
  (year, ready, drawn) = each((51, 2, 214), (59, 3, 230))
  grow_to(edit grove, year)
  expect grove.roots.ready() == ready and pillars(grove).size == ready - 2
  grove.undo_cut(last)
  expect pillars(grove) == pillars(last.before) and grove.roots.ready() == 3
  expect liters(grove) == drawn
}

test "a new pillar that has grown wider than the old one stays" {
  var grove = with_pillar(24)
  last = make(edit grove, the_pillar(grove))
  expect grove.drop_root(the_pillar(grove).id)
  grow_to(edit grove, 32)
  newer = pillars(grove)
  expect pillars(last.before) is [:trunk(..100)] and newer is [:trunk(200..)]

  // The limb that fell with the old pillar returns without it.
  expect last.plan.losses.has(true)
  expect undo_and_measure(edit grove, last) == :part and pillars(grove) == newer
}

test "the forecast follows at once, and a pillar that returns waters what the first trunk can't" {
  var grove = with_pillar(90)
  last = make(edit grove, the_pillar(grove))
  grow_to(edit grove, 99)
  expect liters(grove) == 0 and grove.at_risk.all(is_gold => is_gold)
  grove.undo_cut(last)
  expect grove.stage() == :dead and not grove.tree.joints[0].is_living()
  expect grove.flow.shares[stem_top + 1..].has(0) and grove.at_risk.has(false)
  expect grove.flow.shares[the_pillar(grove).id] > 0
}

test "after the first trunk's fall, wood that only that trunk could bear doesn't return" {
  var grove = with_pillar(105)
  westernmost = standing(grove).min_by(joint => joint.at.x) else panic("nothing stands")
  last = make(edit grove, joint_at(grove, westernmost.at.x, westernmost.at.height))
  grow_to(edit grove, 112)
  left = standing(grove).map(joint => joint.at)
  grove.undo_cut(last)
  expect standing(grove).map(joint => joint.at) == left
}

test "after the fall, a pillar returns with its joint, but not with the wood that has fallen" {
  var grove = with_pillar(105)
  last = make(edit grove, the_pillar(grove))
  grow_to(edit grove, 112)
  expect standing(grove).is_empty()
  grove.undo_cut(last)
  expect standing(grove).map(joint => joint.at) == [pillar_top]
  expect pillars(grove) == pillars(last.before) and tree_count(grove) == 1
}

test "after the fall, a limb that was cut with its pillar returns as far as that pillar bears it" {
  var grove = with_pillar(105)
  last = make(edit grove, pillar_joint(grove))
  grow_to(edit grove, 112)
  grove.undo_cut(last)
  expect standing(grove).size > 40 and grove.crown.east == last.before.crown.east
  for id, joint in grove.tree.joints {
    expect joint.is_standing() == (grove.flow.shares[id] > 0)
    expect joint.is_standing() == (last.plan.losses[id] and not last.before.at_risk[id])
  }
}

test "dead wood returns dead, but not once it would have fallen" {
  var grove = with_pillar(109)
  dead = grove.tree.joints.find_last_where(joint => joint.state == :dead) else panic("none is dead")
  last = make(edit grove, Cut { id: dead, part: :joint })
  (ticks, state) = each((19, wood.State.dead), (20, wood.State.fallen))
  for _ in 0..ticks { grove.tick() }
  grove.undo_cut(last)
  expect grove.tree.joints[dead].state == state
}

// Where the leading tips are, from west to east.
fn leaders(grove: Grove) -> List<Int> {
  grove.crown.shoots
    .filter(shoot => shoot.habit == :leader)
    .map(shoot => Int(grove.tree.joints[shoot.tip].at.x))
    .sorted()
}

test "a leading tip that returns leads again, and the one that replaced it becomes a twig" {
  var grove = with_pillar(50)
  last = make(edit grove, the_pillar(grove))
  grow_to(edit grove, 53)
  [west, 700] = glowing(grove) else panic("the new tip should be waiting at 7 meters")
  grove.undo_cut(last)
  expect glowing(grove) == [west, 996] and leaders(grove) == [west, 996]
  expect grove.crown.shoots.any(
    shoot => shoot.habit == :branch and grove.tree.joints[shoot.tip].at.x == 700
  )
  expect tend_across(edit grove)
}

fn cut_eastern_pillar(edit grove: Grove) -> LastCut {
  top = standing(grove).filter(joint => joint.has_trunk()).max_by(joint => joint.at.x)
    else panic("there's no pillar")
  make(edit grove, Cut { ..joint_at(grove, top.at.x, top.at.height), part: :root })
}

test "a side whose wood returns to the land's end needs no leading tip" {
  set_time_limit(2m)
  var grove = Grove(1)
  expect tend_across(edit grove)
  tend(edit grove, 400)
  expect leaders(grove).is_empty()

  // Its pillars go one by one, until the eastern end comes down.
  var last = cut_eastern_pillar(edit grove)
  while leaders(grove).is_empty() { last = cut_eastern_pillar(edit grove) }
  grove.tick()
  expect leaders(grove).size == 1
  grove.undo_cut(last)
  expect leaders(grove).is_empty()
}

test "a pillar that returns alone after the fall walks on both ways" {
  set_time_limit(2m)
  var grove = with_pillar(105)
  last = make(edit grove, the_pillar(grove))
  grow_to(edit grove, 112)
  grove.undo_cut(last)
  expect leaders(grove) == [315, 315] and tend_across(edit grove)
}

// Each hanging root's place and length, from west to east.
fn hanging(grove: Grove) -> List<(Int, Int)> {
  standing(grove)
    .filter_map(joint => if joint.root is :hanging(length) {
      (Int(joint.at.x), Int(length))
    } else {
      none
    })
    .sorted()
}

test "a joint keeps whichever of its two roots has grown further" {
  var grove = with_pillar(50)
  drop_at(edit grove, -300)
  cut = Cut { id: grove.roots.hanging[0].joint, part: :root }
  for _ in 0..10 { grove.tick() }
  last = make(edit grove, cut)
  (is_dropped_again, ticks, root, news) = each(
    (false, 30, Root.hanging(90), Portion.all),
    (true, 0, Root.hanging(90), Portion.all),
    (true, 9, Root.hanging(90), Portion.all),
    (true, 10, Root.hanging(90), Portion.nothing),
    (true, 11, Root.hanging(99), Portion.nothing),
  )

  if is_dropped_again { expect grove.drop_root(cut.id) }
  for _ in 0..ticks { grove.tick() }
  expect undo_and_measure(edit grove, last) == news
  expect grove.tree.joints[cut.id].root == root and grove.roots.ready() == 2
  grow_to(edit grove, 56)
  expect pillars(grove).size == 2 and grove.roots.ready() == 3
}

test "a hanging root doesn't return in place of a pillar" {
  var grove = with_pillar(50)
  drop_at(edit grove, -300)
  cut = Cut { id: grove.roots.hanging[0].joint, part: :root }
  grow_to(edit grove, 52)
  last = make(edit grove, cut)
  expect grove.drop_root(cut.id)
  grow_to(edit grove, 55)
  grove.undo_cut(last)
  expect pillars(grove).size == 2 and grove.roots.ready() == 3
}

test "cut roots return at their lengths, the oldest first, but never as a fourth" {
  var grove = with_pillar(50)
  for x in [750, 850] {
    drop_at(edit grove, x)
    for _ in 0..5 { grove.tick() }
  }

  taken = hanging(grove)
  expect taken is [(_, 90), (_, 45)]
  last = make(edit grove, pillar_joint(grove))
  expect grove.roots.ready() == 3
  grove.tick()
  new_roots = each(0..=3)
  for k in 0..new_roots { drop_at(edit grove, -100 - k * 100) }
  newer = hanging(grove)
  expect undo_and_measure(edit grove, last)
    == (if new_roots <= 1 { Portion.all } else { Portion.part })
  expect hanging(grove) == newer + taken[..min(3 - new_roots, 2)]
  expect grove.roots.ready() == max(1 - new_roots, 0) and pillars(grove).size == 1
}

// A slow model, which knows a joint by when and where it grew, and not by its number.
data Name { born: Size, at: Point }
data Limb { from: Name, state: wood.State, root: Root }

fn name_of(grove: Grove, id: Size) -> Name {
  Name { born: grove.histories[id].born, at: grove.tree.joints[id].at }
}

fn limbs_of(grove: Grove) -> Map<Name, Limb> {
  var limbs = Map<Name, Limb>()
  for id, joint in grove.tree.joints {
    if not joint.is_standing() { continue }
    limbs[name_of(grove, id)] = Limb {
      from: name_of(grove, joint.parent),
      state: joint.state,
      root: joint.root,
    }
  }

  limbs
}

fn growth(root: Root) -> Int {
  match root {
    :bare => -1
    :hanging(length) => length
    :trunk(girth) => 10_000 + girth
  }
}

// The limbs that some trunk bears.
fn borne(limbs: Map<Name, Limb>) -> Map<Name, Limb> {
  names = limbs.keys()
  var joints = List<Joint>()
  for name, limb in limbs {
    parent = names.find(limb.from) else joints.size
    joints.push(Joint { at: name.at, parent, state: limb.state, root: limb.root })
  }

  is_borne = survivors(joints, Cut { id: joints.size, part: :root })
  var kept = Map<Name, Limb>()
  for id, name in names {
    if is_borne[id] { kept[name] = limbs.get(name) else panic("it's listed") }
  }

  kept
}

fn modeled(before: Grove, just_after: Grove, today: Grove) -> Map<Name, Limb> {
  (uncut, left) = (limbs_of(before), limbs_of(just_after))
  has_fallen = before.year() < 110 <= today.year()
  var limbs = limbs_of(today)
  for name, was in uncut {
    if left.get(name) == was or (has_fallen and was.state == :dead) { continue }
    root = limbs.get(name)?.root else :bare
    if was.root is :trunk(_) {
      limbs[name] = Limb {
        ..was,
        root: if growth(root) > growth(was.root) { root } else { was.root },
      }
    } else if not left.has(name) {
      limbs[name] = Limb { ..was, root: :bare }
    }
  }

  if has_fallen { limbs = borne(limbs) }
  for root in before.roots.hanging {
    (name, was) = (name_of(before, root.joint), before.tree.joints[root.joint].root)
    if left.get(name)?.root == was { continue }
    others = limbs.count((other, limb) => other != name and limb.root is :hanging(_))
    if edit limbs.get(name) is some(limb) {
      if limb.state == :living and others < 3 and growth(was) > growth(limb.root) {
        limb.root = was
      }
    }
  }

  limbs
}

// A root that's no further on than today's isn't one that has returned.
fn modeled_news(before: Grove, just_after: Grove, today: Grove) -> Portion {
  (left, present) = (limbs_of(just_after), limbs_of(today))
  mended = modeled(before, just_after, today)
  if mended == present { return :nothing }
  for name, was in limbs_of(before) {
    if left.get(name) == was { continue }
    limb = mended.get(name) else return :part
    if was.root == :bare { continue }
    if limb.root != was.root or present.get(name)?.root == was.root { return :part }
  }

  :all
}

type Wait = Int where 0 <= it < 200
data Step { choice: u16, is_root: Bool, roots: [u8; 4], wait: Wait }

// Half of the roots are dropped near the cut, where it may take them.
fn drop_some(edit grove: Grove, near: Size, picks: [u8]) {
  for pick in picks {
    size = grove.tree.joints.size
    _ = grove.drop_root(
      if pick % 2 == 0 { min(near + pick / 64, size - 1) } else { pick * size / 256 }
    )
    for _ in 0..pick % 3 { grove.tick() }
  }
}

test "whatever is cut, and whatever happens next, putting it back agrees with a model" (
  seed: u16,
  start: u8,
  steps: [Step; 6],
) {
  set_time_limit(5m)
  var grove = Grove(seed)
  tend(edit grove, [200, 1400, 1800, 2020, 2140][start % 5])
  for k, step in steps {
    pillared = List
      .filled_by(grove.tree.joints.size, id => id)
      .filter(id => id > stem_top and grove.tree.joints[id].has_trunk())
    number = Int(step.choice) + k * k + Int(seed)
    cut = if step.is_root and not pillared.is_empty() {
      Cut { id: pillared[number % pillared.size], part: cuts.Part.all[number / 7 % 2] }
    } else {
      any_choice(grove, number) else continue
    }

    drop_some(edit grove, cut.id, step.roots[..2])
    if not is_choice(grove.tree.joints, cut) { continue }
    last = make(edit grove, cut)
    just_after = copy grove
    drop_some(edit grove, last.numbers.new_ids[cut.id] else 0, step.roots[1..])
    tend(edit grove, min((step.wait + k * 37) % 200, 193))
    (expected, now) = (modeled(last.before, just_after, grove), grove.now)
    today = copy grove
    grove.undo_cut(last)
    expect limbs_of(grove) == expected and grove.now == now
    expect last.portion_in(grove.tree.joints, today.tree.joints)
      == modeled_news(last.before, just_after, today)
    expect_the_same(read_back(grove), grove)

    // While limbs are dying of thirst, a side can be without a leader until the fall.
    expect_one_leader_each_way(grove, may_have_none: grove.year() is 108 | 109)
    tend(edit grove, 10)
  }
}
