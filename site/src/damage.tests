// Kept text that has been damaged or edited.
import ./draw/banyan { Banyan }
import ./draw/debris { Debris }
import ./draw/lenses
import ./draw/light { Light }
import ./draw/markers
import ./draw/sketch { Sketch }
import ./helpers/groves { any_choice, joint_at }
import ./keepsake { text_of, world_from }
import ./life/roots
import ./report
import ./rules/land
import ./scenery/canopy_life
import ./scenery/villagers
import ./world { Pointer, World }

// Once it has limbs, it has a root that has just been dropped, and after year 23 a pillar too.
fn sample(year: Int) -> Text {
  var world = World(1)
  for (until, x) in [(min(year, 21), 300), (year, -300)] {
    while world.grove.year() < until { world.advance(0.1) }
    drop_under(edit world, x)
  }

  text_of(world)
}

fn drop_under(edit world: World, x: Int) {
  world.camera.drag(0.5, 0.5 - (F32(x) / 100 - world.camera.x) / world.camera.view().size.x, 1)
  world.aim_by_keys(:stay)
  world.drop_root()
}

// Sets a field to a value, counting the fields of that name round and round from the first.
fn edited(text: Str, field: Str, which: Int, value: Str) -> Text {
  var parts = text.split_text("\"{field}\":").map(part => Text(part))
  if parts.size == 1 { return text }
  edit part = parts[1 + which % (parts.size - 1)]
  var depth = 0, end = 0
  while depth > 0 or part[end] is not ',' | '}' {
    if part[end] is '{' | '[' { depth += 1 }
    if part[end] is '}' | ']' { depth -= 1 }
    end += 1
  }

  part = "{value}{part[end..]}"
  parts.join("\"{field}\":")
}

test "text that has been cut off anywhere is refused" {
  text = sample(1)
  for size in 0..text.size { expect world_from(text[..size]) is none }
  expect world_from(text) is not none
}

test "a grove that breaks a rule is refused" {
  (year, field, which, value) = each(
    // The first trunk is too thin for its limbs, or a limb is too long for it.
    (20, "trunk", 0, "30"),
    (20, "x", 20, "3000"),
    (20, "spare", 20, "1131"),
    (20, "parent", 9, "9"),
    (20, "state", 9, `"fallen"`),
    // A root isn't listed, is listed but doesn't hang, has gone into the soil or never withers.
    (20, "root", 9, `{"hanging":0}`),
    (20, "roots", 0, `{"hanging":[{"joint":9}]}`),
    (20, "hanging", 0, "1600"),
    (20, "blocked_for", 0, "51"),
    // Wood lives on with no water, or the first trunk lives or stands past its time.
    (100, "thirst", 9, "260"),
    (100, "thirst", 0, "261"),
    (20, "now", 0, "1900"),
    (100, "now", 0, "2200"),
    // A record doesn't fit the tree.
    (20, "tip", 0, "5000"),
    (20, "histories", 0, "[]"),
    (20, "born", 0, "401"),
    (20, "heading", 0, `"NaN"`),
    (111, "now", 0, "1000000000001"),
  )

  text = sample(year)
  expect world_from(text) is not none and world_from(edited(text, field, which, value)) is none
}

// The first trunk, and then pillars that stand by themselves at one place.
fn row_of_pillars(count: Int, x: Int, leaders: Int) -> Text {
  stem = `{"at":{"x":0,"height":0},"parent":0,"state":"fallen","root":{"trunk":60}}`
  (bare, pillar) = (
    edited(stem, "root", 0, `"bare"`),
    `{"at":{"x":?,"height":400},"parent":0,"root":{"trunk":2000}}`.replace("?", "{x}"),
  )
  joints = [Text(stem)] + List.filled(7, bare) + List.filled(count, pillar)
  holds = List.filled_by(8 + count, id => if id < 8 {
    "null"
  } else {
    `{"via":?,"spare":1131}`.replace("?", "{id}")
  })

  var text = edited(sample(1), "now", 0, "3000")
  for (field, items) in [
    ("joints", joints),
    ("holds", holds),
    ("histories", List.filled(8 + count, Text(`{"born":0}`))),
    ("shoots", List.filled(leaders, Text(`{"tip":8,"habit":"leader","heading":1.5}`))),
  ] {
    text = edited(text, field, 0, "[{items.join(",")}]")
  }

  text
}

test "a pillar in a pond is refused, and so are a fifth leader and a tree of over 7,500 joints" {
  set_time_limit(2m)
  var largest = world_from(row_of_pillars(7492, -519, 4)) else panic("it's just within the limits")
  play(edit largest, 1)
  prune(edit largest, 0)
  play(edit largest, 1)
  expect largest.put_back() == :all
  play(edit largest, 1)
  expect world_from(row_of_pillars(1, -520, 4)) is none
  expect world_from(row_of_pillars(1, -519, 5)) is none
  expect world_from(row_of_pillars(7493, -519, 4)) is none
}

// Plays on for some years, and does all that a frame does but for the GPU's part.
fn play(edit world: World, years: Int) {
  world.settings.has_gardener = true
  world.settings.is_paused = false
  world.settings.is_hurried = false
  for year in 0..years {
    for event in world.advance(2) { _ = report.news(event, world.grove) }
    drop_under(edit world, year % 9 * 100 - 400)
    _ = (report.figures(world.grove), report.hint(world), report.profile(world.grove))
    light = Light(world.seconds, world.camera.view(), 0.05)
    _ = Banyan(world.grove, world.ticks(), light)
    var pen = Sketch(light)
    lenses.add(edit pen, :water, world.grove)
    canopy_life.add_all(edit pen, world.grove)
    villagers.add_all(edit pen, world.grove)

    expect world.grove.flow.drawn.sum() == world.grove.flow.shares.sum()
    expect world.grove.tree.joints.count(joint => joint.has_hanging_root()) <= roots.most_hanging
    for id, joint in world.grove.tree.joints {
      expect joint.is_standing() == (world.grove.tree.trunk_under(id) is not none)
      expect not joint.has_trunk() or land.ground_at(joint.at.x) == :soil
    }
  }
}

const fields: List<Text> = [
  "at", "x", "height", "parent", "state", "root", "trunk", "hanging", "via", "spare", "shoots",
  "tip", "habit", "heading", "progress", "needs", "seed", "rng", "joint", "blocked_for", "born",
  "thirst", "now", "goal",
]

const values: List<Text> = [
  "0",
  "1",
  "7",
  "8",
  "35",
  "50",
  "259",
  "1600",
  "1880",
  "2199",
  "-1",
  "5800",
  "-5800",
  "1000000000000",
  "72057594037927936",
  "9223372036854775807",
  "3e38",
  `"NaN"`,
  `"Infinity"`,
  `"dead"`,
  `"fallen"`,
  `"living"`,
  `"bare"`,
  `"stem"`,
  `"leader"`,
  `{"trunk":0}`,
  `{"trunk":2000}`,
  "[]",
  "[0,0,0,0]",
  "null",
]

test "any field with any odd value is refused, or gives a grove that plays on by the rules" {
  set_time_limit(5m)
  text = sample(each(1, 20, 100, 111))
  field = each(fields)
  for value in values {
    for which in [0, 9] {
      if world_from(edited(text, field, which, value)) is some(restored) {
        var world = copy restored
        play(edit world, 3)
        prune(edit world, which)
        play(edit world, 1)
        _ = world.put_back()
        play(edit world, 1)
      }
    }
  }
}

// Makes a cut, if there's any to make, with all that the page works out for one.
fn prune(edit world: World, choice: Int) {
  world.set_pruning(true)
  world.pointer = any_choice(world.grove, choice).map(cut => Pointer.held(cut))
  if world.plan() is some(plan) {
    var pen = Sketch(Light(world.seconds, world.camera.view(), 0.05))
    markers.add_plan(edit pen, world.grove, plan)
    _ = (report.hint(world), Debris(world, plan), world.cut())
  }

  world.set_pruning(false)
}

test "so is any odd value in what's remembered of a cut" {
  set_time_limit(5m)
  var pruned = world_from(sample(each(40, 111))) else panic("it was refused")
  pruned.set_pruning(true)
  pruned.pointer = :held(joint_at(pruned.grove, 272, 464))
  _ = pruned.cut()
  text = text_of(pruned)
  expect text.contains("cut_radius")
  field = each("look", "number", "mass", "cut_radius", "state", "parent", "root")
  for value in values + ["65535", "4294967295", `{"number":0,"mass":0,"cut_radius":9}`] {
    for which in [0, 9] {
      var world = world_from(edited(text, field, which, value)) else continue
      for choice in 0..2 {
        play(edit world, 1)
        prune(edit world, choice)
      }

      play(edit world, 1)
      _ = world.put_back()
      play(edit world, 1)
    }
  }
}

data Edit { field: u8, which: u8, value: u8 }

test "a grove that has been edited many times lives through its first trunk's fall" (
  edits: [Edit; 60],
  start: u8,
) {
  set_time_limit(5m)
  var text = sample([1, 20, 74, 100][start % 4])
  for k, change in edits {
    // Small numbers are drawn most often, so each edit counts from a different place.
    (field, value) = ((k + change.field) % fields.size, (k * 7 + change.value) % values.size)
    changed = edited(text, fields[field], change.which, values[value])
    if world_from(changed) is not none { text = changed }
  }

  var world = world_from(text) else panic("only edits that were accepted are left")
  play(edit world, (112 - world.grove.year()).clamp(3, 112))
}

test "a seedling that has lost its shoot dies and falls as it is" {
  var world = world_from(edited(sample(1), "shoots", 0, "[]")) else panic("it breaks no rule")
  play(edit world, 112)
  expect world.grove.tree.joints.size < 8
  expect not world.grove.tree.joints.any(joint => joint.is_standing())
}
