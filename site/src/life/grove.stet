// The life of one banyan, a tick at a time. It's the same for the same seed and the same choices.
// Start with `Grove.tick`. The parts in grove/ keep a grove, cut it and put a cut back.
import json { Json }
import ../rules/cuts { Cut, after_cut, is_lost }
import ../rules/land { Ground }
import ../rules/load_path {
  is_supported, keeps_supported_wood, stays_supported, stays_supported_within,
}
import ../rules/numbering { Numbering, is_grown_from, spares_standing_wood }
import ../rules/sap_path { is_fed, stays_fed }
import ../rules/tree { Tree, every_limb_is_supported, is_well_rooted }
import ../rules/water { Flow, is_flow_of, most_joints_watered }
import ../rules/wood { Joint, Point, Root, is_tree, keeps_frame }
import ./aging { Stage, has_stem_for, is_forecast_of, is_safe, spares_safe_wood, stays_safe }
import ./crown { Crown, KeptCrown, are_on_tree, stem_top }
import ./last_cut { LastCut, has_its_limbs, has_its_pillar, has_lived_on, spares_all }
import ./looks
import ./past { History, Snapshot }
import ./pruning { is_choice, takes_first_trunk }
import ./roots { Roots, has_no_new_roots, lists_all, lists_only }
import ./shade
import ./shoots { Shoot }
import ./weather

part grove/keeping, grove/cutting, grove/mending

pub const ticks_per_second = 10
pub const ticks_per_year = 20

// A limb dies after this many ticks without water, which is long enough for a root to save it.
pub const fatal_thirst = 260

// The limbs that the first trunk's death leaves dry die as this year begins.
pub const thirst_year = aging.death_year + fatal_thirst / ticks_per_year

pub type Event = root(roots.Outcome) | aged(Stage) | shaded(Ground) | rain | split(trees: Int)

// While the first trunk is ailing or dead, `at_risk` says which joints would fall with it.
pub type Grove {
  pub readonly tree: Tree,
  pub readonly crown: Crown,
  pub readonly roots: Roots = Roots(),
  pub readonly flow: Flow,
  pub readonly histories: List<History>,
  pub readonly at_risk: List<Bool> = [],
  pub readonly now: Size = 0,
}
  // The water and the forecast are never out of date.
  claim is_flow_of(@flow, @tree.joints, weather.is_raining(@now))
  claim if stage_at(@now) is :ailing | :dead {
    is_forecast_of(@at_risk, @tree.joints)
  } else {
    @at_risk.is_empty()
  }
  // The list of hanging roots is exact, and the other records fit the tree too.
  claim lists_all(@roots.hanging, @tree.joints) and lists_only(@roots.hanging, @tree.joints)
  claim has_stem_for(stage_at(@now), @tree.joints)
  claim are_on_tree(@crown.shoots, @tree.joints)
  claim are_histories_of(@histories, @tree.joints, @now)

// A seedling, with its first few leaves.
pub fn Grove.new(seed: Size) -> Grove {
  seedling = Tree()
  flow = water.flow(seedling.joints, false)
  var grove = Grove { tree: seedling, crown: Crown(seed), flow, histories: [History { born: 0 }] }
  for _ in 0..ticks_per_year { grove.tick() }
  grove
}

pub fn Grove.year(self) -> Int { @now / ticks_per_year }

pub fn Grove.stage(self) -> Stage { stage_at(@now) }

fn stage_at(tick: Int) -> Stage { aging.stage_in(tick / ticks_per_year) }

// A cut can strand a leader, over a pond or on wood that it didn't grow from. So from its first cut
// on, a grove's leaders get more help, from `roots.gains`, `gardener.choose` and
// `Crown.regrow_after_fall`. That help changes how a grove grows, and one that's never cut crosses
// the land without it. So it's let off, and grows as it did before there was pruning.
pub fn Grove.has_been_cut(self) -> Bool { @histories[0].has_seen_a_cut() }

pub fn Grove.straining_tips(self) -> List<Point> {
  @crown.straining(@tree).map(tip => @tree.joints[tip].at)
}

pub fn Grove.tick(edit self) -> ignorable List<Event> {
  // Nothing grows unless it has a living connection to a living trunk.
  claim every id in (old @tree.joints.size)..@tree.joints.size { is_fed(@tree.joints, id) }

  // The last forecast before the fall comes true, and no wood falls at any other time.
  spec is_the_fall = old @now + 1 == aging.fall_year * ticks_per_year
  claim @now == old @now + 1
  claim every id, joint in old @tree.joints {
    @tree.joints[id].is_standing()
      == if is_the_fall { not (old @at_risk)[id] } else { joint.is_standing() }
  }

  // A limb that has been saved is saved for good. It never turns gold, dies or falls.
  claim if old @tree.joints.size < most_joints_watered {
    every id in 0..(old @tree.joints.size) {
      if is_safe(old @tree.joints, id) { is_safe(@tree.joints, id) }
    }
  }

  // No root or pillar appears by itself.
  claim has_no_new_roots(old @tree.joints, @tree.joints)

  // No joint moves, no trunk narrows, and no dead wood comes back to life.
  claim keeps_frame(old @tree.joints, @tree.joints)
  claim every id, joint in old @tree.joints {
    joint.state == :living or @tree.joints[id].state != :living
  }

  var events = List<Event>()
  has_been_cut = @has_been_cut()
  if @grow_older() is some(stage) { events.push(:aged(stage)) }

  // From here on nothing dies, so the tree has at least the water in @flow.
  spec watered = @tree.joints

  // Whatever falls in this tick has fallen by now.
  prove every id, joint in old @tree.joints {
    watered[id].is_standing()
      == if is_the_fall { not (old @at_risk)[id] } else { joint.is_standing() }
  }

  for outcome in @roots.lower(edit @tree) { events.push(:root(outcome)) }
  @tree.thicken(roots.gains(@tree, @histories, @crown.straining(@tree), has_been_cut))
  proof stays_fed(watered, @tree.joints)
  prove has_no_new_roots(old @tree.joints, @tree.joints)
  prove keeps_frame(old @tree.joints, @tree.joints)

  // Only the crown adds wood, and all that it adds has water.
  prove @tree.joints.size == watered.size == old @tree.joints.size
  @crown.grow(edit @tree, @flow.shares)
  prove every id in watered.size..@tree.joints.size { is_fed(@tree.joints, id) }

  // So whatever died or fell did so as the grove grew older.
  prove every id in 0..watered.size { @tree.joints[id].state == watered[id].state }
  prove if watered.size < most_joints_watered {
    every id in 0..watered.size {
      if is_safe(old @tree.joints, id) { is_safe(@tree.joints, id) }
    }
  } by {
    stays_safe(old @tree.joints, @tree.joints)
  }

  @histories.grow_to(@tree.joints.size, History { born: @now })

  // These come after every change, so that they always describe the tree as it stands.
  @flow = water.flow(@tree.joints, weather.is_raining(@now))
  @at_risk = forecast_in(stage_at(@now), @tree)

  if weather.since_rain_began(@now) == 0 { events.push(:rain) }
  for building in [land.tea_stall, land.well, land.shrine] {
    if shade.duration(self, building.middle()) == 0 { events.push(:shaded(building.ground)) }
  }

  events
}

// Moves the clock on, with all the deaths that this brings. Returns the stage that the first trunk
// has just entered, if any.
fn Grove.grow_older(edit self) -> Stage? {
  claim @now == old @now + 1 and @tree.joints.size == old @tree.joints.size
  claim if @tree.joints.size < most_joints_watered {
    spares_safe_wood(old @tree.joints, @tree.joints)
  }

  claim every id, joint in old @tree.joints {
    joint.state == :living or @tree.joints[id].state != :living
  }

  // Safe wood has water and isn't part of the first trunk, so neither kind of death can reach it.
  prove every id in 0..@tree.joints.size {
    if @tree.joints.size < most_joints_watered and is_safe(@tree.joints, id) {
      @flow.shares[id] > 0 and id > stem_top
    }
  } by {
    aging.safe_is_fed(@tree.joints, id)
    water.fed_wood_drinks(@flow, @tree.joints, weather.is_raining(@now), id)
  }

  (before, was_raining, has_been_cut) = (@stage(), weather.is_raining(@now), @has_been_cut())
  @now += 1
  (stage, is_raining) = (stage_at(@now), weather.is_raining(@now))
  if stage != before {
    aging.enter(stage, edit @tree)
    if stage == :fallen { @crown.regrow_after_fall(@tree, has_been_cut) }
  }

  // Only a new stage changes the first trunk, and withering can't undo that.
  prove has_stem_for(stage, @tree.joints)
  has_withered = wither(edit @tree, edit @histories, @flow.shares)
  if stage != before or has_withered or is_raining != was_raining {
    @flow = water.flow(@tree.joints, is_raining)
    @at_risk = forecast_in(stage, @tree)
  }

  if stage == before { none } else { stage }
}

fn forecast_in(stage: Stage, tree: Tree) -> List<Bool> {
  if stage is :ailing | :dead { aging.forecast(tree) } else { [] }
}

// `shares` is the water of the tick that has just passed. Returns whether any wood died.
fn wither(edit tree: Tree, edit histories: List<History>, shares: [Int]) -> Bool {
  claim result or tree == old tree
  claim has_only_withered(old tree.joints, tree.joints, shares)

  var has_killed = false
  for id, share in shares {
    invariant has_only_withered(old tree.joints, tree.joints, shares)

    if not tree.joints[id].is_living() { continue }
    edit thirst = histories[id].thirst
    thirst = if share == 0 { thirst + 1 } else { max(thirst - 4, 0) }
    if share == 0 and thirst == fatal_thirst {
      tree.kill(id)
      has_killed = true
    }
  }

  has_killed
}

// Whether the only change is that some wood with no water has died.
spec fn has_only_withered(before: [Joint], after: [Joint], shares: [Int]) -> Bool {
  after.size == before.size and every id in 0..before.size {
    after[id] == before[id]
      or (shares.get(id) == 0
        and before[id].state == :living
        and after[id] == Joint { ..before[id], state: :dead })
  }
}

// Returns false if the joint can't have a root, or if too many are hanging already.
pub fn Grove.drop_root(edit self, joint: Size) -> Bool {
  claim result == roots.can_drop(old @roots, old @tree.joints, joint)

  // It starts at the chosen joint, with no length, and no other wood changes.
  claim @tree.joints
    == if result {
      (old @tree.joints).with_item_at(joint, Joint {
        ..(old @tree.joints)[joint],
        root: :hanging(0),
      })
    } else {
      old @tree.joints
    }

  has_dropped = @roots.drop(edit @tree, joint)
  proof water.ignores_hanging_roots(@flow, old @tree.joints, @tree.joints, weather.is_raining(@now))
  proof stays_safe(old @tree.joints, @tree.joints)
  proof stays_safe(@tree.joints, old @tree.joints)
  has_dropped
}

// Whether each joint has a history, none was born in the future, and none has outlived its thirst.
spec fn are_histories_of(histories: [History], joints: [Joint], now: Int) -> Bool {
  histories.size == joints.size and every id, history in histories {
    history.born <= now
      and history.thirst <= fatal_thirst
      and (history.thirst < fatal_thirst or not joints[id].is_living())
  }
}
