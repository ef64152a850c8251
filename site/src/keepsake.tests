import ./helpers/groves { any_choice, cut_back, expect_the_same, standing, tend_across }
import ./helpers/worlds { cut_in }

fn reloaded(world: World) -> World { world_from(text_of(world)) else panic("it was refused") }

fn tended(seed: Int, year: Int) -> World {
  var world = World(seed)
  world.settings.has_gardener = true
  advance_to(edit world, year)
  world
}

fn advance_to(edit world: World, year: Int) -> ignorable List<grove.Event> {
  var events = List<grove.Event>()
  while world.grove.year() < year { events.append(world.advance(0.05)) }
  events
}

test "a tended grove that's reloaded in years 60, 96, 109 and 111 grows on as it would have" {
  set_time_limit(2m)
  var unbroken = tended(each(1, 2, 3), 1)
  var world = copy unbroken
  for year in [60, 96, 109, 111, 150] {
    expect advance_to(edit world, year) == advance_to(edit unbroken, year)
    world = reloaded(world)
    expect_the_same(world.grove, unbroken.grove)
  }
}

test "a grove comes back at each tick of its sprouting, and once nothing is left of it" {
  var world = World(1)
  while world.grove.year() < 112 {
    if world.grove.year() is 1..=3 | 110 { expect_the_same(reloaded(world).grove, world.grove) }
    world.advance(0.1)
  }
}

test "the view and the buttons come back, and the pointer doesn't" (settings: Settings) {
  var world = World(1)
  world.settings = settings
  world.camera.drag(0.5, 0.1, 0.6)
  world.camera.glide_to(47)
  world.aim_by_keys(:up)
  back = reloaded(world)
  expect back.settings == settings and back.camera == world.camera and back.pointer is none
}

fn fingerprint(text: Str) -> u64 {
  var sum: u64 = 0
  for byte in text.bytes { sum = sum *% 1_000_003 +% u64(byte) }
  sum
}

// The fingerprints were taken from the last version that had no pruning.
test "a grove that's never cut grows just as it did before there was pruning" {
  set_time_limit(2m)
  (seed, gardener_leaves, expected) = each(
    (1, 250, u64(9588757382673459631)),
    (2, 250, u64(4661433756616555299)),
    (3, 60, u64(7765145366276238927)),
    (4, 60, u64(10658810304024395639)),
  )

  var world = tended(seed, gardener_leaves)
  world.settings.has_gardener = false
  advance_to(edit world, 111)
  world.settings.has_gardener = true
  advance_to(edit world, 250)
  expect fingerprint(json.encode(world.grove.kept())) == expected
}

// These cuts fall on both sides of the first trunk's fall, and one is put back across it.
test "a grove that's cut and put back grows, and is written, just as it always was" {
  set_time_limit(2m)
  (seed, expected) = each(
    (1, u64(10497268021943864468)),
    (2, u64(7739857071038697013)),
    (3, u64(14089058302422879418)),
  )
  var world = tended(seed, 8), texts = ""
  world.set_pruning(true)
  for k in 0..16 {
    world.settings.has_gardener = k % 4 != seed
    cut_in(edit world, any_choice(world.grove, k * k * 37) else panic("nothing stands"))
    advance_to(edit world, k * 10 + 13)
    if k % 2 == 0 { _ = world.put_back() }
    advance_to(edit world, k * 10 + 18)
    texts.add(json.encode(world.grove.kept()))
  }

  expect fingerprint(texts) == expected
}

const kept_before_pruning: Str = embed "kept_before_pruning.json"

test "a grove that was kept before there was pruning still opens" {
  world = world_from(kept_before_pruning) else panic("it was refused")
  expect world.grove.year() == 10 and world.grove.roots.ready() == 2
  expect text_of(world) == kept_before_pruning
}

test "a grove that loses 30,000 joints to pruning regrows each time, stays small and comes back" {
  set_time_limit(10m)
  var pruned = Grove(1), gone = 0, round = 0
  expect tend_across(edit pruned)
  while gone < 30_000 {
    // What's left is around the westernmost pillar, then the easternmost, and then one in between.
    pillars =
      pruned.tree.joints.filter(joint => joint.has_trunk()).map(joint => Int(joint.at.x)).sorted()
    spared = pillars[if round < 2 { round * (pillars.size - 1) } else { round * 37 % pillars.size }]
    before = standing(pruned).size
    cut_back(edit pruned, spared - round * 30, spared + round * 30)
    (gone, round) = (gone + before - standing(pruned).size, round + 1)
    expect pruned.tree.joints.size < standing(pruned).size * 2 + 150

    expect tend_across(edit pruned)
    for id, joint in pruned.tree.joints { expect joint.is_living() == (pruned.flow.shares[id] > 0) }
    world = World.of(pruned)
    expect pruned.tree.joints.size < 2000 and text_of(world).size < 300_000
    expect_the_same(reloaded(world).grove, pruned)
  }
}
