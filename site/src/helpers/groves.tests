// Ways to grow, tend, cut and check a grove. Places are in centimeters east of the seedling, and
// above the ground.
import json
import ../life/crown { last_place }
import ../life/gardener
import ../life/grove { Event, Grove, KeptGrove }
import ../life/pruning { is_choice }
import ../life/roots
import ../rules/cuts { Cut }
import ../rules/wood { Joint, Point }

pub fn grow_to(edit grove: Grove, year: Int) {
  while grove.year() < year { grove.tick() }
}

// Drops a root as a click on this place would, and returns its joint.
pub fn drop_at(edit grove: Grove, x: Int, height: Int = 0) -> ignorable Size {
  joint = roots.site_near(grove.tree.joints, x, height) else panic("there's no limb over there")
  expect grove.drop_root(joint)
  joint
}

// The first visit's grove, with "the pillar", from a root that's dropped 3 meters east in year 21.
pub fn with_pillar(year: Int) -> Grove {
  var grove = Grove(1)
  grow_to(edit grove, 21)
  drop_at(edit grove, 300)
  grow_to(edit grove, year)
  grove
}

pub const pillar_top = Point { x: 315, height: 472 }

pub fn let_gardener_choose(edit grove: Grove) {
  if gardener.choose(grove) is some(joint) { _ = grove.drop_root(joint) }
}

pub fn tend(edit grove: Grove, ticks: Int) -> ignorable List<Event> {
  var events = List<Event>()
  for _ in 0..ticks {
    events.append(grove.tick())
    let_gardener_choose(edit grove)
  }

  events
}

pub fn tend_to(edit grove: Grove, year: Int) -> ignorable List<Event> {
  tend(edit grove, year * 20 - grove.now)
}

// Returns false if the grove hasn't spread this far in 400 years.
pub fn tend_across(edit grove: Grove, west: Int = -last_place, east: Int = last_place) -> Bool {
  for _ in 0..400 * 20 {
    if grove.crown.west <= west and grove.crown.east >= east { return true }
    tend(edit grove, 1)
  }

  false
}

pub fn joint_at(grove: Grove, x: Int, height: Int) -> Cut {
  id = grove.tree.joints.find_where(
    joint => joint.is_standing() and joint.at == Point { x, height }
  ) else panic("there's no joint there")
  Cut { id, part: :joint }
}

pub fn pillar_joint(grove: Grove) -> Cut { joint_at(grove, pillar_top.x, pillar_top.height) }

pub fn the_pillar(grove: Grove) -> Cut { Cut { ..pillar_joint(grove), part: :root } }

// Counts round and round through all that could be cut.
pub fn any_choice(grove: Grove, number: Int) -> Cut? {
  choices = List
    .filled_by(grove.tree.joints.size * 2, k => Cut { id: k / 2, part: cuts.Part.all[k % 2] })
    .filter(cut => is_choice(grove.tree.joints, cut))
  if choices.is_empty() { none } else { choices[number % choices.size] }
}

pub fn cut_bare(edit grove: Grove) {
  while grove.tree.joints.find_where(joint => joint.is_standing() and joint.parent == 7)
      is some(id) {
    grove.cut(Cut { id, part: :joint })
  }
}

// Cuts away all the wood outside a stretch of land, once the first trunk has fallen.
pub fn cut_back(edit grove: Grove, west: Int, east: Int) {
  loop {
    id = grove.tree.joints.find_where(
      joint => joint.is_standing() and not (west <= joint.at.x <= east)
    ) else return
    grove.cut(Cut { id, part: :joint })
  }
}

pub fn standing(grove: Grove) -> List<Joint> {
  grove.tree.joints.filter(joint => joint.is_standing())
}

pub fn spread(grove: Grove) -> Int { (grove.crown.east - grove.crown.west) / 100 }

// Where the waiting tips are, from west to east.
pub fn glowing(grove: Grove) -> List<Int> { grove.straining_tips().map(tip => Int(tip.x)).sorted() }

// The grove once it has been written as text and read again.
pub fn read_back(grove: Grove) -> Grove {
  Grove.restore(json.decode<KeptGrove>(json.encode(grove.kept())))
}

// A generator of random numbers has no `==`, so a whole grove hasn't either.
pub fn expect_the_same(a: Grove, b: Grove) {
  expect a.tree == b.tree and a.roots == b.roots and a.histories == b.histories and a.now == b.now
  expect a.flow == b.flow and a.at_risk == b.at_risk
  expect (a.crown.west, a.crown.east) == (b.crown.west, b.crown.east)
  expect a.crown.shoots == b.crown.shoots and a.crown.sky == b.crown.sky
  expect json.encode(a.kept()) == json.encode(b.kept())
}

// A side needs no leader if nothing lives, or if it has reached the land's end.
pub fn expect_one_leader_each_way(grove: Grove, may_have_none: Bool = false) {
  living = standing(grove).filter(joint => joint.is_living())
  for side in [-1, 1] {
    leaders = grove.crown.shoots.count(
      shoot => shoot.habit == :leader and shoot.heading.sign() == F32(side)
    )
    needs_none = living.is_empty() or living.any(joint => joint.at.x * side >= last_place)
    expect leaders == 1 or (leaders == 0 and (needs_none or may_have_none))
  }
}
