// Pruning in the page.
import test_tabs { TestColor, css, wait }
import ./helpers/groves { expect_the_same, joint_at, the_pillar, with_pillar }
import ./helpers/visits {
  Visit, above_pillar, is_bark, is_blue, is_green, is_sky, kept_in, pillar_height, pillar_middle,
  pillar_x, pruning_visit,
}

with test_tabs

const dead = "Nothing is left alive. Plant again, and drop roots early."

fn share(percent: Int) -> Text { "This cut would bring down {percent}% of the tree." }

fn is_pruning(visit: Visit) -> Bool { visit.tab.attribute("Prune", "aria-pressed") == "true" }

test "the first trunk can't be cut, but a pillar can, and the cut is kept at once" {
  set_time_limit(6m)
  var visit = Visit()
  visit.pause_in(21)
  visit.click_at(3, 0)
  visit.toggle_pause()
  visit.pause_in(50)
  visit.toggle_pruning()
  visit.click_at(0, 1)
  expect visit.hint().starts_with("Choose a limb")
  expect visit.figures() == ["16 m", "1", "3", "212 L", "212 L"]

  visit.point_at_pillar()
  expect visit.hint() == share(13)
  visit.click_pillar()
  expect visit.figures() == ["13 m", "0", "3", "121 L", "121 L"] and visit.trunks() == [0]
  visit.tab.reload()
  expect visit.figures() == ["13 m", "0", "3", "121 L", "121 L"] and not is_pruning(visit)

  visit.click_at(pillar_x, pillar_height)
  visit.toggle_pause()
  visit.pass(7)
  expect visit.trunks() == [0, 315]
}

test "a cut between the first trunk and the pillar makes two trees" {
  set_time_limit(6m)
  var visit = pruning_visit(50)
  visit.point_at(1.59, 3.98)
  expect visit.hint() == share(1)
  visit.click_at(1.59, 3.98)
  expect visit.tab.is_visible("The grove is now 2 trees.")
  expect visit.figures() == ["16 m", "1", "3", "212 L", "212 L"]
}

test "a large cut is asked about first, and the grove stands still meanwhile" {
  set_time_limit(6m)
  var visit = pruning_visit(50)
  visit.toggle_pause()
  for decline in ["escape", "Cancel"] {
    visit.click_at(pillar_x, above_pillar)
    expect visit.tab.has_text(css("dialog"), "Make this cut?")
    expect visit.tab.has_text(css("dialog"), share(29))
    wait(10s)
    if decline == "escape" { visit.tab.press(decline) } else { visit.tab.click(decline) }
    expect visit.figure("Year") == "50" and is_pruning(visit) and visit.hint() == share(29)
    expect visit.figures() == ["16 m", "1", "3", "212 L", "212 L"]
  }

  visit.click_at(pillar_x, above_pillar)
  wait(1s)
  visit.tab.click("Cut")
  expect visit.figures()[..2] == ["11 m", "0"]
  visit.pass(20)
  expect visit.tab.count(css(".waiting")) == 2 and visit.tab.count(css(".waiting[cx^='-']")) == 1
}

test "cutting the pillar in year 80 turns the whole map gold, and Escape stops the pruning" {
  set_time_limit(6m)
  var visit = pruning_visit(80)
  visit.point_at_pillar()
  expect visit.hint() == share(6) and visit.figure("Spread") == "20 m"
  expect visit.tab.count(css(".canopy.green")) > 0
  visit.click_pillar()
  expect visit.figure("Spread") == "17 m"
  expect visit.tab.count(css(".canopy.gold")) == visit.tab.count(css(".canopy"))

  visit.tab.hover("Prune")
  wait(1s)
  visit.tab.press("escape")
  expect not is_pruning(visit) and visit.hint().contains("100% of the tree would fall")
}

test "a grove can be cut down to nothing, and a new seedling turns Prune off" {
  set_time_limit(6m)
  var visit = pruning_visit(120)
  for (x, up, percent, spread) in [
    (F32(2.72), F32(4.64), 54, "8 m"),
    (pillar_x, pillar_middle, 100, "0 m"),
  ] {
    visit.pass(1)
    visit.click_at(x, up)
    expect visit.hint() == share(percent)
    wait(1s)
    visit.tab.click("Cut")
    expect visit.figure("Spread") == spread
  }

  expect visit.hint() == dead
  visit.tab.reload()
  expect visit.hint() == dead

  visit.tab.click("Prune")
  expect is_pruning(visit)
  visit.tab.click("Plant again")
  visit.tab.click("Plant")
  expect not is_pruning(visit)
}

test "a hanging root that's cut is ready again at once" {
  set_time_limit(6m)
  var visit = Visit()
  visit.pause_in(10)
  for x in [F32(-2), 1, 2] { visit.click_at(x, 0) }
  visit.toggle_pause()
  for _ in 0..2 { visit.next_frame() }
  visit.toggle_pause()
  visit.toggle_pruning()
  top = visit.twin.grove.tree.joints[visit.twin.grove.roots.hanging[0].joint].at
  (x, up) = (F32(top.x) / 100, F32(top.height) / 100 - 0.45)
  visit.point_at(x, up)
  expect visit.hint() == "No limb would fall." and visit.figure("Roots ready") == "0"
  visit.click_at(x, up)
  expect visit.figure("Roots ready") == "1"
}

test "on a phone, a first tap only chooses, and a second on the same choice cuts" {
  set_time_limit(6m)
  var visit = pruning_visit(50, width: 320, height: 568, has_touch: true)
  visit.tap_pillar()
  expect visit.hint() == share(13) and visit.figure("Pillars") == "1"

  // This finger slips a little.
  (column, row) = visit.pixel_of(1.59, 3.98)
  for taps in 1..=2 {
    visit.tab.finger_down(css("canvas"), column + 2.0, row)
    visit.tab.finger_move(css("canvas"), column, row)
    visit.tab.finger_up()
    expect visit.tab.is_visible("The grove is now 2 trees.") == (taps == 2)
    expect (visit.hint() == share(1)) == (taps == 1)
  }

  // The question's buttons appear right under this tap, which mustn't press them.
  for _ in 0..2 {
    visit.tap_at(pillar_x, 4.8)
    wait(1s)
  }

  expect visit.tab.has_text(css("dialog"), "Make this cut?") and visit.figure("Pillars") == "1"
}

test "the keys alone can cut the pillar, or the joint that parts it from the first trunk" {
  set_time_limit(6m)
  var visit = pruning_visit(50)
  if each(true, false) {
    for _ in 0..2 { visit.tab.press("right") }
    expect visit.hint() == share(13)
    visit.tab.press("enter")
    expect visit.figures() == ["13 m", "0", "3", "121 L", "121 L"]
  } else {
    while visit.twin.choice() != joint_at(visit.twin.grove, 159, 398) {
      visit.tab.press("up")
      visit.twin.aim_by_keys(:up)
    }

    expect visit.hint() == share(1)
    visit.tab.press("enter")
    expect visit.tab.is_visible("The grove is now 2 trees.")
  }
}

test "Enter cuts only what's marked, and doesn't answer its own question" {
  set_time_limit(6m)
  var visit = pruning_visit(50)
  visit.travel_to(3)
  visit.tab.press("enter")
  expect visit.hint() == share(13) and visit.figure("Pillars") == "1"

  visit.point_at(pillar_x, above_pillar)
  visit.tab.press("enter")
  expect visit.tab.has_text(css("dialog"), share(29)) and visit.figure("Pillars") == "1"
}

type Press = click | tap | enter

// Once the pillar has gone, this place is nearest to one of the limb's joints.
fn press_high_on_the_pillar(edit visit: Visit, press: Press) {
  match press {
    :click => visit.click_at(pillar_x, 3.8)
    :tap => visit.tap_at(pillar_x, 3.8)
    :enter => {
      visit.point_at(pillar_x, 3.8)
      visit.tab.press("enter")
    }
  }
}

test "a double click, or two presses of Enter, cuts only the pillar, and that can be put back" {
  set_time_limit(6m)
  var visit = pruning_visit(50)
  press = each(Press.click, Press.enter)
  for _ in 0..2 {
    press_high_on_the_pillar(edit visit, press)
    wait(100ms)
  }

  expect visit.figure("Spread") == "13 m" and visit.joint_count() == 145
  visit.tab.press("u")
  expect visit.figures()[..2] == ["16 m", "1"] and visit.joint_count() == 165

  for _ in 0..2 {
    wait(1s)
    press_high_on_the_pillar(edit visit, press)
  }

  expect visit.figure("Spread") == "11 m" and visit.joint_count() == 121
}

// With no first press, the cut is one that's asked about, and its half second starts at the answer.
test "however a cut is made, every press only chooses for half a second, and then cuts again" {
  set_time_limit(6m)
  var visit = pruning_visit(50)
  if each(none, some(Press.click), some(Press.tap), some(Press.enter)) is some(first) {
    while visit.figure("Pillars") == "1" { press_high_on_the_pillar(edit visit, first) }
  } else {
    visit.click_at(pillar_x, above_pillar)
    wait(1s)
    visit.tab.click("Cut")
  }

  (next, left) = (each(Press.all), visit.joint_count())
  for gap in [0ms, 50ms, 200ms, 200ms] {
    wait(gap)
    press_high_on_the_pillar(edit visit, next)
    expect visit.joint_count() == left and visit.tab.count(css("dialog")) == 0
  }

  expect visit.hint().starts_with("This cut would bring down")
  wait(60ms)
  press_high_on_the_pillar(edit visit, next)
  expect visit.joint_count() < left
}

test "letting go of the mouse behind a question doesn't change the cut that's made" {
  set_time_limit(6m)
  (year, up, percent, pillars, drawn) =
    each((120, pillar_middle, 32, "1", "125 L"), (50, above_pillar, 29, "0", "121 L"))

  var visit = pruning_visit(year)
  visit.point_at(pillar_x, up)
  visit.tab.pointer_down()
  if year == 120 { visit.tab.press("up") }
  visit.tab.press("enter")
  visit.tab.pointer_up()
  expect visit.tab.has_text(css("dialog"), share(percent)) and visit.hint() == share(percent)
  expect visit.figure("Spread") == "16 m"
  wait(1s)
  visit.tab.click("Cut")
  expect visit.figures()[..4] == ["11 m", pillars, "3", drawn]
}

type Meddling = slip | lift | drag | keys | time

// A press that began before the question opened still reaches the land.
test "whatever is done behind a question, the hint stays, and Cut makes exactly that cut" {
  set_time_limit(6m)
  var visit = pruning_visit(120)
  (is_finger, first) = (each(false, true), each(0..Meddling.all.size))
  (column, row) = visit.pixel_of(pillar_x, pillar_middle)
  if is_finger {
    visit.tab.finger_down(css("canvas"), column, row)
  } else {
    visit.point_at_pillar()
    visit.tab.pointer_down()
  }

  for key in ["up", "enter"] { visit.tab.press(key) }
  visit.twin.aim_by_keys(:up)
  asked = visit.twin.plan() else panic("nothing is marked")
  var is_down = true
  for k in 0..Meddling.all.size {
    match Meddling.all[(first + k) % Meddling.all.size] {
      :slip => if is_down { slide_to(visit, column + 2.0, row, is_finger) }
      :drag => if is_down { slide_to(visit, column + 150.0, row, is_finger) }
      :lift => {
        if is_finger { visit.tab.finger_up() } else { visit.tab.pointer_up() }
        is_down = false
      }
      :keys => for key in ["up", "right", "c", "u", "p", "n"] { visit.tab.press(key) }
      :time => wait(1s)
    }

    expect visit.hint() == share(asked.percent) and visit.tab.has_text(css("dialog"), visit.hint())
  }

  visit.tab.click("Cut")
  var expected = copy visit.twin.grove
  expected.cut(asked.cut)
  expect_the_same(kept_in(visit.tab).grove, expected)
}

test "letting go of the mouse behind the help or another question neither cuts nor drops a root" {
  set_time_limit(6m)
  var visit = pruning_visit(50)
  if each(true, false) { visit.toggle_pruning() }
  visit.point_at_pillar()
  visit.tab.pointer_down()
  visit.tab.press(each("?", "n"))
  visit.tab.pointer_up()
  expect visit.tab.count(css("dialog")) == 1
  expect_the_same(kept_in(visit.tab).grove, with_pillar(50))
}

fn slide_to(visit: Visit, column: F64, row: F64, is_finger: Bool) {
  // A test can't name what's behind a dialog, so this measures from the dialog's corner.
  box = visit.tab.bounding_box(css("dialog"))
  if is_finger {
    return visit.tab.finger_move(css("dialog"), column - box.x, row - box.y)
  }

  visit.tab.point_at(css("dialog"), column - box.x, row - box.y)
}

fn is_violet(color: TestColor) -> Bool {
  color.b > 220 and color.r > 150 and color.g < color.r - 50
}

test "just what a cut would take is marked, over the load's colors too, and the marks keep up" {
  set_time_limit(6m)
  var visit = pruning_visit(50)
  visit.tab.press("l")
  visit.point_at(0, 1)
  visit.look()
  expect not visit.twin.grove.tree.joints.any(joint => is_violet(visit.color_of(joint.at)))

  visit.point_at_pillar()
  visit.toggle_pause()
  visit.pass(8)
  visit.toggle_pause()
  visit.look()
  tree = visit.twin.grove.tree
  losses = tree.losses(the_pillar(visit.twin.grove))
  expect losses[165..].has(true) and is_violet(visit.color_at(pillar_x, 1))
  for id, joint in tree.joints {
    // A mark is wide enough to cover the joint that it starts from, or one that it crosses.
    is_clear = joint.at.x < 480 and (joint.at.x - 315).abs() > 15
    if losses[id] or is_clear { expect is_violet(visit.color_of(joint.at)) == losses[id] }
  }
}

test "what's cut is seen to fall while paused, and is gone in three seconds, with its visitors" {
  set_time_limit(24m)
  var visit = pruning_visit(80)
  visit.look()
  expect visit.colors_along(6, 8, 6).count(is_green) >= 12 and is_bark(visit.color_at(3.3, 2))
  expect is_blue(visit.color_at(13.48, 0))
  (ground, stays) = (visit.colors_along(7.5, 8.7, 0.3), visit.colors_along(-7, -4, 5.5))

  visit.click_at(pillar_x, above_pillar)
  wait(1s)
  visit.tab.click("Cut")
  visit.toggle_pruning()
  visit.look()
  expect visit.colors_along(6, 8, 6).count(is_green) >= 12 and is_bark(visit.color_at(3.3, 2))
  expect not is_blue(visit.color_at(13.48, 0)) and is_green(visit.color_at(13.4, -0.6))

  visit.pass(1)
  visit.look()
  expect visit.colors_along(6, 8, 6).all(is_sky) and visit.colors_along(7.5, 8.7, 0.3) != ground
  visit.pass(1)
  visit.look()
  gone = visit.colors_along(2, 8.7, 0.3)
  expect is_green(visit.color_at(3.3, 0.3)) and visit.colors_along(-7, -4, 5.5) == stays
  visit.pass(1)
  visit.look()
  expect visit.colors_along(2, 8.7, 0.3) == gone
}
