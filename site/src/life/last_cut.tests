// The grove and its places are those of pruning.tests.
import ../rules/wood { Point }
import ./gardener
import ./grove { expect_the_same, reloaded }
import ./pruning { any_choice, grow_to, joint_at, spread, standing, the_pillar, with_pillar }
import ./roots

fn liters(grove: Grove) -> Int { grove.flow.drawn.sum() / 1000 }

fn pillars(grove: Grove) -> List<Root> {
  grove.tree.joints[1..].filter(joint => joint.has_trunk()).map(joint => joint.root)
}

fn tree_count(grove: Grove) -> Int { grove.flow.tree_count(grove.tree.joints) }

fn drop_at(edit grove: Grove, x: Int, height: Int = 0) {
  expect grove.drop_root(
    roots.site_near(grove.tree.joints, x, height) else panic("there's no limb")
  )
}

pub fn tend(edit grove: Grove, ticks: Int) {
  for _ in 0..ticks {
    grove.tick()
    if gardener.choose(grove) is some(joint) { _ = grove.drop_root(joint) }
  }
}

test "a pillar that's put back at once grows on as if it had never been cut" {
  var grove = with_pillar(50)
  last = make(edit grove, the_pillar(grove))
  expect (spread(grove), liters(grove)) == (13, 121)
  grove.put_back(last)
  expect (spread(grove), liters(grove)) == (16, 212)

  grow_to(edit grove, 80)
  expect (spread(grove), liters(grove)) == (20, 306)
  expect_the_same(grove, with_pillar(80))
}

test "any cut that's put back at once leaves no trace, even in a grove that was cut before" {
  set_time_limit(2m)
  var grove = Grove(each(1, 2))
  for k in 0..24 {
    tend(edit grove, 115)
    uncut = copy grove
    cut = any_choice(grove, k * k * 7 + 3) else continue
    last = make(edit grove, cut)
    if k % 5 == 4 { continue }
    grove.put_back(last)
    expect_the_same(grove, uncut)
  }
}

test "trees that a cut parted are one again, however long they were apart" {
  var grove = with_pillar(50)
  last = make(edit grove, joint_at(grove, 159, 398))
  year = each(50, 55)
  grow_to(edit grove, year)
  expect tree_count(grove) == 2
  apart = standing(grove).size
  grove.put_back(last)
  expect tree_count(grove) == 1 and standing(grove).size == apart + 1
  expect grove.flow.shares.all(share => share > 0)
  if year == 50 {
    expect grove.flow.shares.size == 165 and liters(grove) == 212
  }
}

test "three years on, the pillar returns as wide as it was, and a new root still hangs" {
  var grove = with_pillar(50)
  last = make(edit grove, the_pillar(grove))
  grow_to(edit grove, 53)
  drop_at(edit grove, -300)
  expect (spread(grove), liters(grove)) == (14, 127)
  grove.put_back(last)
  expect (grove.year(), spread(grove), liters(grove), grove.roots.ready()) == (53, 17, 218, 2)
  expect pillars(grove) == pillars(last.before)
  expect_the_same(reloaded(grove), grove)
}

test "the old pillar takes the place of a new root, or of a thinner pillar" {
  var grove = with_pillar(50)
  last = make(edit grove, the_pillar(grove))
  expect grove.drop_root(the_pillar(grove).id)
  (year, ready, drawn) = each((51, 2, 214), (59, 3, 230))
  grow_to(edit grove, year)
  expect grove.roots.ready() == ready and pillars(grove).size == ready - 2
  grove.put_back(last)
  expect pillars(grove) == pillars(last.before) and grove.roots.ready() == 3
  expect liters(grove) == drawn
}

test "a new pillar that has grown wider than the old one stays" {
  var grove = with_pillar(24)
  last = make(edit grove, the_pillar(grove))
  expect grove.drop_root(the_pillar(grove).id)
  grow_to(edit grove, 32)
  newer = pillars(grove)
  expect pillars(last.before) is [:trunk(..100)] and newer is [:trunk(200..)]
  grove.put_back(last)
  expect pillars(grove) == newer
}

test "the forecast follows at once, and a pillar that returns waters what the first trunk can't" {
  var grove = with_pillar(90)
  last = make(edit grove, the_pillar(grove))
  grow_to(edit grove, 99)
  expect liters(grove) == 0 and grove.at_risk.all(is_gold => is_gold)
  grove.put_back(last)
  expect grove.stage() == :dead and not grove.tree.joints[0].is_living()
  expect grove.flow.shares[stem_top + 1..].has(0) and grove.at_risk.has(false)
  expect grove.flow.shares[the_pillar(grove).id] > 0
}

test "after the first trunk's fall, wood that only that trunk could bear doesn't return" {
  var grove = with_pillar(105)
  westernmost = standing(grove).min_by(joint => joint.at.x) else panic("nothing stands")
  last = make(edit grove, joint_at(grove, westernmost.at.x, westernmost.at.height))
  grow_to(edit grove, 112)
  left = standing(grove).map(joint => joint.at)
  grove.put_back(last)
  expect standing(grove).map(joint => joint.at) == left
}

test "after the fall, a pillar returns with its joint, but not with the wood that has fallen" {
  var grove = with_pillar(105)
  last = make(edit grove, the_pillar(grove))
  grow_to(edit grove, 112)
  expect standing(grove).is_empty()
  grove.put_back(last)
  expect standing(grove).map(joint => joint.at) == [Point { x: 315, height: 472 }]
  expect pillars(grove) == pillars(last.before) and tree_count(grove) == 1
}

test "after the fall, a limb that was cut with its pillar returns as far as that pillar bears it" {
  var grove = with_pillar(105)
  last = make(edit grove, joint_at(grove, 315, 472))
  grow_to(edit grove, 112)
  grove.put_back(last)
  expect standing(grove).size > 40 and grove.crown.east == last.before.crown.east
  for id, joint in grove.tree.joints {
    expect joint.is_standing() == (grove.flow.shares[id] > 0)
    expect joint.is_standing() == (last.plan.losses[id] and not last.before.at_risk[id])
  }
}

test "dead wood returns dead, but not once it would have fallen" {
  var grove = with_pillar(109)
  dead = grove.tree.joints.find_last_where(joint => joint.state == :dead) else panic("none is dead")
  last = make(edit grove, Cut { id: dead, part: :joint })
  (ticks, state) = each((19, wood.State.dead), (20, wood.State.fallen))
  for _ in 0..ticks { grove.tick() }
  grove.put_back(last)
  expect grove.tree.joints[dead].state == state
}
