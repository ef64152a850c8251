// The wheel, the zoom keys and fingers. The window is 640 pixels wide, and at first it shows 2,240
// cm of land, from -970. So a pixel is 3.5 cm.
import test_tabs { css }
import ./helpers/visits { Visit, is_blue, is_green }

with test_tabs

const canvas = css("canvas")
const map = css(".overview svg")

test "the wheel scrolls the land sideways, whichever way it turns, and stops at the land's ends" {
  set_time_limit(6m)
  visit = Visit()
  expect visit.span() == (-970, 2240)
  visit.tab.scroll_by(canvas, 0.0, 100.0)
  expect visit.span() == (-620, 2240)
  visit.tab.scroll_by(canvas, -40.0, 0.0)
  expect visit.span() == (-760, 2240)

  visit.tab.scroll_by(canvas, 0.0, 5000.0)
  expect visit.span() == (5800 - 1120, 2240)
  visit.tab.scroll_by(canvas, 0.0, -5000.0)
  expect visit.span() == (-5800 - 1120, 2240)
}

test "+ and - zoom about the middle of the window, within limits, and the picture follows" {
  set_time_limit(6m)
  var visit = Visit()
  visit.tab.press("-")
  expect visit.span() == (150 - 2240, 4480)
  visit.tab.press("+")
  expect visit.span() == (-970, 2240)
  for _ in 0..5 { visit.tab.press("+") }
  expect visit.span() == (150 - 720, 1440)
  visit.look()
  expect is_green(visit.tab.color_at(canvas, 440.0, 322.0))

  for _ in 0..12 { visit.tab.press("-") }
  expect visit.span() == (150 - 6000, 12_000)

  // The same pixel now shows the pond that's 24 meters east.
  visit.look()
  expect is_blue(visit.tab.color_at(canvas, 440.0, 322.0))
}

test "a finger drags the land, and two pinch it, without dropping a root" {
  set_time_limit(6m)
  visit = grown_visit()
  visit.tab.finger_down(canvas, 360.0, 250.0)
  visit.tab.finger_move(canvas, 260.0, 250.0)
  visit.tab.finger_up()
  expect visit.span() == (-620, 2240)

  // The finger that stays still is at 80 cm, and the scale goes to 2.5 cm a pixel.
  visit.tab.finger_down(canvas, 200.0, 250.0)
  visit.tab.finger_down(canvas, 300.0, 250.0, finger: 2)
  visit.tab.finger_move(canvas, 340.0, 250.0, finger: 2)
  visit.tab.finger_up(finger: 2)
  visit.tab.finger_up()
  expect visit.span() == (80 - 500, 1600)
  expect visit.figure("Roots ready") == "3"
}

test "a tap drops a root where the finger is, even after a zoom, and an interrupted one doesn't" {
  set_time_limit(6m)
  var visit = grown_visit()
  visit.tab.finger_down(canvas, 360.0, 250.0)
  visit.tab.cancel_touch()
  expect visit.figure("Roots ready") == "3"

  // From -570, at 2.25 cm a pixel, this is at -300. A finger always slips a little.
  for _ in 0..5 { visit.tab.press("+") }
  visit.tab.finger_down(canvas, 118.0, 250.0)
  visit.tab.finger_move(canvas, 120.0, 250.0)
  visit.tab.finger_up()
  expect visit.figure("Roots ready") == "2" and visit.span() == (-570, 1440)
  visit.pass(10)
  expect visit.trunks() is [0, -330..=-270]
}

test "a lifted finger leaves no aim behind" {
  set_time_limit(6m)
  visit = grown_visit()
  visit.tab.point_at(canvas, 440.0, 250.0)
  expect visit.tab.has_text(css(".hint"), "There's no soil there")
  visit.tab.finger_down(canvas, 440.0, 250.0)
  visit.tab.finger_up()
  expect visit.tab.texts(css(".hint")) == ["A hanging root bears nothing until it reaches soil."]
}

test "a finger slides along the map" {
  set_time_limit(6m)
  var visit = grown_visit()
  visit.tab.finger_down(map, 0.0, 0.0)
  visit.tab.finger_move(map, -3000.0, 0.0)
  visit.tab.finger_up()
  visit.pass(3)

  // A pixel of the map is 20 cm.
  expect visit.span().0 + 1120 is -3020..=-2980
}

test "a right click on the map's shrine doesn't travel, and a left click or a tap does" {
  set_time_limit(6m)
  var visit = Visit(has_touch: true)
  visit.tab.point_at(map, 4750.0, 0.0)
  visit.tab.right_click(map)
  visit.tab.point_at(map, 2000.0, 0.0)
  visit.pass(3)
  expect visit.span() == (-970, 2240)

  if each(true, false) {
    visit.tab.point_at(map, 4750.0, 0.0)
    visit.tab.pointer_down()
    visit.tab.pointer_up()
  } else {
    visit.tab.finger_down(map, 4750.0, 0.0)
    visit.tab.finger_up()
  }

  visit.pass(3)
  expect visit.span().0 + visit.span().1 / 2 is 4730..=4770
}

test "a right click on anything that takes the pointer leaves the view, the grove and the buttons" {
  set_time_limit(6m)
  var visit = grown_visit()
  visit.tab.press("p")
  visit.tab.hover(css("h1"))
  before = (visit.span(), visit.tab.screen())
  buttons = List.filled_by(visit.tab.count(css("button")), k => css("button:nth-child({k + 1})"))
  for target in buttons + [canvas, css(".title"), map] {
    visit.tab.right_click(target)
    visit.tab.point_at(canvas, 100.0, 250.0)
    visit.tab.point_at(map, -4000.0, 0.0)
    visit.tab.hover(css("h1"))
    visit.pass(2)
    expect (visit.span(), visit.tab.screen()) == before
  }
}

// A tree with limbs to drop roots from. The camera would step back from it, had nobody zoomed.
fn grown_visit() -> Visit {
  var visit = Visit()
  visit.tab.press("-")
  visit.tab.press("+")
  visit.pass(70)
  expect visit.span() == (-970, 2240)
  visit
}
