import shading { vec2 }
import ./helpers/groves { cut_bare, joint_at, pillar_top, with_pillar }
import ./helpers/worlds { pruning_world, uv_of }
import ./life/roots
import ./world { Lens }

test "the hint follows an untended tree through its life" {
  var world = World(1)
  expect hint(world).starts_with("A banyan has sprouted.")
  world.advance(70)
  expect hint(world).starts_with("The glowing tips")
  world.pointer = :at(vec2(0.25, 0.8))
  expect hint(world) == "There's no soil there, only a pond."

  world.pointer = none
  expect world.advance(100) == [:rain, :aged(:ailing)]
  expect hint(world).starts_with("The first trunk is failing, and 100% of the tree would fall")
  world.advance(60)
  world.settings.lens = each(none, some(Lens.water))
  expect hint(world) == "Nothing is left alive. Plant again, and drop roots early."
  expect news(:aged(:fallen), world.grove)
    == "The first trunk has fallen, and the whole tree with it."
  expect figures(world.grove)
    == Figures { year: 116, spread: 0, pillars: 0, roots_ready: 3, drawn: 0, shared: 0 }
}

test "the hint points the way to a limb that's waiting out of sight" {
  var world = World(1)
  world.camera.glide_to(40)
  world.advance(40)
  expect hint(world).starts_with("A limb is waiting off to the left.")
}

// The limbs that have no pillar die of thirst in year 108, and fall in year 110.
test "the warning still counts limbs that have died, and stops asking for roots for them" {
  var world = World(1)
  world.advance(40)
  world.pointer = :at(vec2(0.6, 0.9))
  world.drop_root()
  world.pointer = none
  world.advance(173)
  warned = "The first trunk is dead, and 67% of the tree would fall with it."
  expect hint(world) == "{warned} Give the golden limbs roots."
  world.advance(2)
  expect hint(world) == warned
}

type Across = Int where -450 <= it <= 450
type Year = Int where 25 <= it <= 105
data Click { x: Across, year: Year }

test "the last warning before the fall says how much of the tree then falls" (
  seed: u16,
  clicks: [Click; 3],
) {
  set_time_limit(2m)
  var grove = Grove(seed)
  while grove.now < 2199 {
    grove.tick()
    for click in clicks {
      if grove.now != click.year * 20 { continue }
      if roots.site_near(grove.tree.joints, click.x, 0) is some(id) { _ = grove.drop_root(id) }
    }
  }

  (said, size) = (hint(World.of(grove)), grove.tree.joints.size)
  expect grove.tick().has(:aged(:fallen))
  limbs = grove.tree.joints[stem_top + 1..size]
  lost = limbs.count(joint => not joint.is_standing())
  if lost == limbs.size {
    expect said.starts_with("Nothing is left alive")
  } else {
    expect said.contains("would fall") == (lost > 0)
    expect lost == 0 or said.contains(" {(lost * 100).ceil_div(limbs.size)}% of the tree")
  }
}

test "while pruning, the hint says what the chosen cut would take" {
  var world = pruning_world(50)
  expect hint(world).starts_with("Choose a limb, a root or a pillar to cut.")
  world.pointer = :at(uv_of(world, pillar_top.x, 236))
  expect hint(world) == "This cut would bring down 13% of the tree."

  var young = pruning_world(22)
  young.pointer = :at(uv_of(young, pillar_top.x, 400))
  expect hint(young) == "No limb would fall."
}

// The joint that's cut is still in the list, since the pillar's limb grew from it.
test "after a cut, the warning counts only standing wood" {
  var grove = with_pillar(80)
  grove.cut(joint_at(grove, 272, 464))
  expect warning(grove) is some(text) and text.contains("72% of the tree would fall")
  cut_bare(edit grove)
  expect warning(grove) is none and figures(grove).pillars == 1
}
