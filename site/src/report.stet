// What the page says about the world.
import ./life/crown { last_place, stem_top }
import ./life/grove { Event, Grove }
import ./life/last_cut { Portion }
import ./life/pruning { Plan, percent_of_limbs }
import ./rules/land { Ground }
import ./rules/wood { Joint }
import ./world { World }

// The spread is in meters, and water is in liters a day.
pub data Figures { year: Int, spread: Int, pillars: Int, roots_ready: Int, drawn: Int, shared: Int }

pub fn figures(grove: Grove) -> Figures {
  Figures {
    year: grove.year(),
    spread: (grove.crown.east - grove.crown.west) / 100,
    pillars: pillar_count(grove),
    roots_ready: grove.roots.ready(),
    drawn: grove.flow.drawn.sum() / 1000,
    shared: grove.flow.shares.sum() / 1000,
  }
}

fn pillar_count(grove: Grove) -> Int { grove.tree.joints[1..].count(joint => joint.has_trunk()) }

// The one thing that it's most useful to know just now.
pub fn hint(world: World) -> Text {
  grove = world.grove
  if world.plan() is some(plan) { return cost_of(plan) }
  if world.aim() is some(aim) {
    if aim.ground != :soil { return "There's no soil there, only {name_of(aim.ground)}." }
    if grove.roots.ready() == 0 {
      return "Three roots are hanging. Wait for one of them to land."
    }
  }

  if not grove.tree.joints.any(joint => joint.is_living()) {
    return "Nothing is left alive. Plant again, and drop roots early."
  }

  match world.settings.lens {
    some(:load) => "Green wood could reach much further. Red wood is at the limit of its supports."
    some(:water) => "Each part of the tree shares what its own trunks draw. Brown wood gets none."
    none => advice(world)
  }
}

pub fn cost_of(plan: Plan) -> Text {
  if plan.percent == 0 { return "No limb would fall." }
  "This cut would bring down {plan.percent}% of the tree."
}

// For a living grove, when neither the pointer nor a lens has anything to say.
fn advice(world: World) -> Text {
  grove = world.grove
  if warning(grove) is some(text) { return text }
  if world.is_pruning {
    return "Choose a limb, a root or a pillar to cut. On a touch screen, tap it twice."
  }

  if grove.year() < 5 {
    return "A banyan has sprouted. Once it has limbs, click or tap under one to drop a root."
  }

  if min(-grove.crown.west, grove.crown.east) >= last_place {
    return "One seedling has walked to both ends of the land."
  }

  nearest = grove.straining_tips()
      .map(tip => F32(tip.x) / 100 - world.camera.x)
      .min_by(offset => offset.abs())
    else return "The limbs are reaching for open sky."

  if nearest.abs() > world.camera.view().size.x / 2 {
    side = if nearest < 0 { "left" } else { "right" }
    return "A limb is waiting off to the {side}. Drag the land, or use the map."
  }

  if not grove.roots.hanging.is_empty() {
    return "A hanging root bears nothing until it reaches soil."
  }

  if pillar_count(grove) == 0 {
    return "The glowing tips can't reach much further. Click or tap under one to drop a root."
  }

  "A limb is waiting. Drop a root near its tip, or give its pillar time to thicken."
}

// A limb that has died of thirst will still fall, but it's too late to give it a root.
fn warning(grove: Grove) -> Text? {
  percent = percent_of_limbs(grove.tree.joints, grove.at_risk)
  if percent == 0 { return none }

  var any_lives = false
  for id, is_at_risk in grove.at_risk {
    if is_at_risk and id > stem_top and grove.tree.joints[id].is_living() { any_lives = true }
  }

  state = if grove.stage() == :dead { "dead" } else { "failing" }
  remedy = if any_lives { " Give the golden limbs roots." } else { "" }
  "The first trunk is {state}, and {percent}% of the tree would fall with it.{remedy}"
}

table name_of(ground: Ground) -> Str {
  :soil      => "soil"
  :pond      => "a pond"
  :path      => "a trodden path"
  :tea_stall => "the tea stall's roof"
  :well      => "the well"
  :shrine    => "the shrine"
}

// What to announce, if the event is worth it.
pub fn news(event: Event, grove: Grove) -> Text? {
  match event {
    :root(:blocked(ground)) => "A root met {name_of(ground)}, and will wither."
    :shaded(:tea_stall) => "The tea stall is in shade, and people stop for a cup."
    :shaded(ground) => "Your shade has reached {name_of(ground)}, and someone comes to linger."
    :rain => "The monsoon has come, and every trunk draws more water."
    :aged(:ailing) => "The first trunk is growing hollow."
    :aged(:dead) => "The first trunk has died. Each limb now drinks only from its own pillars."
    :aged(:fallen) => match grove.flow.tree_count(grove.tree.joints) {
      0 => "The first trunk has fallen, and the whole tree with it."
      1 => "The first trunk has fallen. One tree lives on, on its own pillars."
      count => "The first trunk has fallen. {count} trees live on, on their own pillars."
    }
    :split(trees) => "The grove is now {trees} trees."
    :root(:rooted(_)) | :aged(:thriving) => none
  }
}

pub table news_of_putting_back(portion: Portion) -> Str {
  :all     => "The cut has been put back."
  :part    => "Only part of the cut could be put back."
  :nothing => "None of the cut could be put back."
}

// The tree as the map shows it. `treetops` has the highest wood in each meter and a half.
pub data Profile { treetops: List<Treetop>, trunks: List<Int>, waiting: List<Int> }

pub data Treetop { x: Int, height: Int, foliage: Foliage }

pub type Foliage = gray | green | gold

spec fn is_in_stretch(joint: Joint, middle: Int) -> Bool { middle - 75 <= joint.at.x < middle + 75 }

// These two look at the first `count` joints.
spec fn has_living_wood(grove: Grove, middle: Int, count: Int) -> Bool {
  any id in 0..count {
    is_in_stretch(grove.tree.joints[id], middle) and grove.tree.joints[id].is_living()
  }
}

spec fn has_golden_limb(grove: Grove, middle: Int, count: Int) -> Bool {
  any id in stem_top + 1..count {
    is_in_stretch(grove.tree.joints[id], middle)
      and grove.tree.joints[id].is_living()
      and grove.at_risk.get(id) == true
  }
}

pub fn profile(grove: Grove) -> Profile {
  // All standing wood is on the map, and each stretch has the color of the wood that's in it.
  claim every joint in grove.tree.joints {
    if joint.is_standing() {
      any top in result.treetops { is_in_stretch(joint, top.x) }
    }
  }

  spec count = grove.tree.joints.size
  claim every top in result.treetops {
    top.foliage
      == if has_golden_limb(grove, top.x, count) {
        :gold
      } else if has_living_wood(grove, top.x, count) {
        :green
      } else {
        :gray
      }
  }

  var heights = Map<Int, Int>(), living = Set<Int>(), golden = Set<Int>()
  for id, joint in grove.tree.joints {
    invariant every done in grove.tree.joints[..id] {
      if done.is_standing() { heights.has(stretch_of(done)) }
    }

    invariant every x, _ in heights { x % 150 == 0 }
    invariant every x: Int {
      if x % 150 == 0 {
        living.has(x) == has_living_wood(grove, x, id)
          and golden.has(x) == has_golden_limb(grove, x, id)
      }
    }

    if not joint.is_standing() { continue }
    x = stretch_of(joint)
    heights[x] = max(heights.get(x) else 0, joint.at.height)
    if not joint.is_living() { continue }
    living.add(x)
    if id > stem_top and grove.at_risk.get(id) == true { golden.add(x) }
  }

  Profile {
    treetops: heights.map((x, height) => Treetop {
      x,
      height,
      foliage: if golden.has(x) { :gold } else if living.has(x) { :green } else { :gray },
    }),
    trunks: grove.tree.joints.filter(joint => joint.has_trunk()).map(joint => Int(joint.at.x)),
    waiting: grove.straining_tips().map(tip => Int(tip.x)),
  }
}

fn stretch_of(joint: Joint) -> Int { (joint.at.x + 75).round_down(150) }
