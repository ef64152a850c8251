import test_tabs { css, open_tab }
import ./draw/light { Light }
import ./draw/sketch { Sketch }
import ./helpers/visits { Visit, is_bark, is_blue, is_green, is_pale, is_sky }
import ./life/shade
import ./scenery/canopy_life

with test_tabs

test "a browser with no GPU is told so" {
  expect open_tab("/").is_visible("This page needs WebGPU.")
}

test "the first screen has sky above a meadow, with a pond, a path and the tea stall" {
  set_time_limit(6m)
  var visit = Visit()
  visit.look()
  expect is_blue(visit.color_at(-9, 8))
  expect is_green(visit.color_at(1.5, -2.5))

  // Here and there the water glints white.
  expect visit.colors_along(-6.3, -5.4, -0.4).count(is_blue) >= 14
  expect visit.colors_along(-9.5, -6.3, -0.8).any(lotus => is_green(lotus))
  path = visit.color_at(5.9, 0)
  expect path.r > path.g + 20 > path.b + 40
  expect visit.colors_along(9.3, 12.5, 2.6).all(roof => roof.r > roof.g + 40)
  expect not is_green(visit.color_at(9.1, 0)) and is_green(visit.color_at(8.5, 0))
}

test "the seedling grows into a tree, with a trunk, a canopy and a shadow" {
  set_time_limit(6m)
  var visit = Visit()
  visit.pass(50)
  visit.look()
  expect is_bark(visit.color_at(0, 1.5))
  expect visit.color_at(-1.6, 0).g < visit.color_at(12, -1.5).g - 20
  duck = visit.color_at(-10.04, -0.07)
  expect duck.r > 190 and duck.b > 180

  // The sky shows between some of the leaves.
  expect visit.colors_along(-1.6, 1.6, 7.3).count(is_green) >= 14
}

test "dragging and the arrow keys slide the land sideways" {
  set_time_limit(6m)
  var visit = Visit()
  visit.point_at(-6, 6)
  visit.tab.pointer_down()
  visit.point_at(1, 6)
  visit.tab.pointer_up()
  for _ in 0..12 { visit.tab.press("left") }
  visit.look()

  // This open water began 104 pixels from the left. The drag moves it 200, and each key 16.
  expect is_blue(visit.tab.color_at(css("canvas"), 496.0, 299.0))
}

test "a waiting tip is marked, and the pointer shows whether a root would find soil" {
  set_time_limit(6m)
  var visit = Visit()
  visit.pass(70)
  visit.point_at(3, 0)
  visit.look()
  tips = visit.twin.grove.straining_tips()
  expect tips.size == 2
  for tip in tips {
    mark = visit.color_of(tip)
    expect mark.r > 230 and mark.b < 150
  }

  expect visit.colors_along(2.7, 3.3, 0).any(ring => ring.r > 220 and ring.b > 220)
  visit.point_at(5.4, 0)
  visit.look()
  expect visit.colors_along(5.1, 5.7, 0).any(cross => cross.r > 220 and cross.g < 120)
  expect visit.colors_along(2.7, 3.3, 0).all(is_green)
}

test "a click drops a root, which hangs in the air and then becomes a pillar" {
  set_time_limit(6m)
  var visit = Visit()
  visit.pass(36)
  visit.click_at(3, 0)
  visit.point_at(-9, 1)
  x = F32(visit.twin.grove.tree.joints[visit.twin.grove.roots.hanging[0].joint].at.x) / 100
  visit.pass(2)
  visit.look()
  expect visit.colors_along(x - 0.2, x + 0.2, 3).any(root => root.r > root.g + 20)
  expect visit.colors_along(x - 0.2, x + 0.2, 0.6).all(is_green)

  visit.pass(25)
  visit.look()
  expect is_bark(visit.color_at(x, 0.6)) and is_bark(visit.color_at(x, 3))
}

test "the page counts the years, the pillars and the water, and tells of a root that fails" {
  set_time_limit(6m)
  var visit = Visit()
  visit.pass(78)
  expect visit.tab.texts(css(".readout dt"))
    == ["Year", "Spread", "Pillars", "Roots ready", "Drawn", "Shared"]

  // After 802 ticks the trunk is 862 mm wide, and draws (862 + 150) / 10 liters.
  expect visit.tab.texts(css(".readout dd")) == ["40", "11 m", "0", "3", "101 L", "101 L"]
  visit.click_at(3, 0)
  visit.click_at(5.4, 0)
  expect visit.tab.texts(css(".hint")) == ["There's no soil there, only a trodden path."]
  expect visit.tab.texts(css(".readout dd"))[2..] == ["0", "1", "101 L", "101 L"]

  visit.pass(8)
  expect visit.tab.is_visible("A root met a trodden path, and will wither.")
  [_, _, pillars, ready, drawn, shared] =
    visit.tab.texts(css(".readout dd")) else panic("a figure is missing")
  expect pillars == "1" and ready == "2" and drawn == shared and drawn > "125 L"
}

test "the controls pause, hurry, call the gardener and plant again" {
  set_time_limit(6m)
  var visit = Visit()
  visit.tab.click("Pause")
  visit.pass(5)
  expect visit.figure("Year") == "1"

  visit.tab.press("p")
  visit.tab.click("Hurry")
  visit.tab.click("Let the gardener choose")
  visit.pass(10)
  expect visit.figure("Year") == "21" and visit.figure("Pillars") != "0"
  expect visit.tab.attribute("Hurry", "aria-pressed") == "true"

  visit.tab.click("Plant again")
  visit.tab.click("Plant")
  expect visit.figure("Year") == "1" and visit.figure("Pillars") == "0"
  visit.tab.click("How to play")
  expect visit.tab.has_text(css("dialog"), "The first trunk dies in year 95.")
}

test "Enter drops a root, and the grove outlives a lost GPU" {
  set_time_limit(6m)
  var visit = Visit()
  visit.pass(30)
  visit.tab.press("enter")
  visit.pass(8)
  expect visit.figure("Pillars") == "1"

  visit.tab.lose_gpu()
  visit.pass(10)
  visit.look()
  expect visit.figure("Pillars") == "1" and is_bark(visit.color_at(0, 1.5))
}

test "limbs with no pillar turn gold, go bare and fall with the first trunk, and the rest stay green" {
  set_time_limit(40m)
  var visit = Visit()
  visit.pass(40)
  visit.click_at(3.5, 0)
  visit.point_at(12, 9)
  visit.pass(130)
  visit.look()
  expect visit.colors_along(-6, -3, 6.5).count(leaf => leaf.r > leaf.g > leaf.b + 40) >= 12
  expect visit.colors_along(6, 8, 6).count(is_green) >= 12

  visit.pass(45)
  visit.look()
  expect visit.colors_along(-6, -3, 6.5).count(is_sky) >= 14
  trunk = visit.color_at(0.5, 1.5)
  expect (trunk.r - trunk.b).abs() < 15 and (trunk.r - trunk.g).abs() < 15

  visit.pass(5)
  expect visit.tab.is_visible("The first trunk has fallen. One tree lives on, on its own pillars.")
  visit.look()
  expect is_blue(visit.color_at(-0.5, 2.65)) and visit.colors_along(-6, -3, 6.5).all(is_sky)
  stump = visit.color_at(0.3, 0.1)
  expect stump.r > stump.g > stump.b
  expect visit.colors_along(6, 8, 6).count(is_green) >= 12
}

test "the map shows the trunks and the waiting tips, and leads to the well and the shrine" {
  set_time_limit(6m)
  var visit = Visit()
  visit.pass(40)
  expect visit.tab.count(css(".waiting")) == 2 and visit.tab.count(css(".ground-pond")) == 4
  expect visit.tab.attribute(css(".trunk"), "x") == "-14"
  expect visit.tab.count(css(".canopy")) is 5..=7

  visit.travel_to(-21)
  visit.look()
  expect visit.colors_along(-21.8, -20.2, 0.45).all(brick => brick.r > brick.g + 20)
  visit.travel_to(47)
  visit.look()
  expect visit.colors_along(45.5, 49.5, 2.35).all(roof => roof.r > roof.g > roof.b + 30)
}

test "the lenses show which wood is at its limit, and which has water" {
  set_time_limit(10m)
  var visit = Visit()
  visit.pass(60)
  visit.tab.click("Show the load")
  visit.look()
  tree = visit.twin.grove.tree
  expect is_green(visit.color_of(tree.joints[8].at))
  strained = List.filled_by(tree.joints.size, id => id).filter(id => tree.spare(id) < 30)
  expect strained
    .map(id => visit.color_of(tree.joints[id].at))
    .any(wood => wood.r > 220 and wood.g < 100)

  limb = tree.joints[8].at
  visit.tab.click("Show the water")
  visit.look()
  expect visit.color_of(limb).b > 220
  visit.pass(130)
  visit.look()
  expect visit.figure("Shared") == "0 L" and visit.color_of(limb).b < 130
}

test "people come to the tea stall once it's shaded" {
  set_time_limit(10m)
  var visit = Visit()
  visit.call_gardener()
  visit.travel_to(10)
  visit.look()
  expect is_green(visit.color_at(13.4, -0.6))

  while not visit.tab.is_visible("The tea stall is in shade, and people stop for a cup.") {
    visit.pass(2)
    expect visit.twin.grove.year() < 45
  }

  visit.pass(2)
  visit.look()
  expect not is_green(visit.color_at(13.4, -0.6)) and is_blue(visit.color_at(13.48, 0))
}

test "at night the sky is dark, and the lanterns and the fireflies are alight" {
  set_time_limit(10m)
  var visit = Visit()
  visit.call_gardener()
  visit.pass(112)
  visit.look()
  expect visit.color_at(-12, 14).b < 110

  limb = shade.limb_over(visit.twin.grove, 600) else panic("the path has no limb over it")
  above = visit.twin.grove.tree.joints[limb].at
  lantern = visit.color_at(F32(above.x) / 100, F32(above.height) / 100 - 0.95)
  expect lantern.r > 220 and lantern.b < 140

  var pen = Sketch(Light(visit.twin.seconds, visit.twin.camera.view(), 0.05))
  canopy_life.add_all(edit pen, visit.twin.grove)
  brightest = pen.shapes
      .filter(shape => pen.light.shows(shape.from.x, -1))
      .max_by(shape => shape.color.g)
    else panic("there are no fireflies")
  expect visit.color_at((brightest.from.x + brightest.to.x) / 2, -brightest.from.y).g > 200
}

test "the monsoon grays the sky, and doubles what the trunk draws" {
  set_time_limit(6m)
  var visit = Visit()
  visit.pass(133)
  expect visit.figure("Drawn") == "156 L"
  visit.pass(10)
  visit.look()
  expect visit.figure("Drawn") == "333 L" and visit.figure("Shared") == "333 L"
  expect visit.colors_along(-12, 14, 12.5)
    .all(sky => (sky.b - sky.r).abs() < 40 and (sky.g - sky.r).abs() < 20)

  // A few of the pixels along this strip of grass have a pale streak of rain on them.
  grass =
    List.filled_by(200, k => visit.tab.color_at(css("canvas"), F64(k) + 100.0, 380.0).b).sorted()
  expect grass[199] > grass[100] + 25
}

test "a wide grove has figs, langurs, a peacock and a cow" {
  set_time_limit(10m)
  var visit = Visit()
  visit.call_gardener()
  visit.travel_to(33)
  visit.pass(195)
  visit.look()
  expect is_blue(visit.color_at(30.83, -0.78))
  expect is_pale(visit.color_at(41.5, -0.75))

  limb = shade.limb_over(visit.twin.grove, 2380) else panic("the pond has no limb over it")
  perch = visit.twin.grove.tree.joints[limb].at
  expect is_pale(visit.color_at(F32(perch.x) / 100, F32(perch.height) / 100 + 0.45))

  canopy = List.filled_by(12, k => visit.colors_along(33, 40, 9.5 + F32(k) * 0.2)).flatten()
  expect canopy.any(fig => fig.r > fig.g + 30)
}

test "a fourth root is refused, and the page says why" {
  set_time_limit(6m)
  var visit = Visit()
  visit.pass(40)
  for x in [F32(-3), -2, 2, 3] { visit.click_at(x, 1) }
  expect visit.tab.has_text(css(".toast"), "Three roots are hanging.")
  visit.pass(12)
  expect visit.figure("Pillars") == "3"
}
