// The page in small windows that have a touch screen.
import test_tabs { css }
import ./helpers/visits { Visit, expect_all_to_fit, is_bark, is_green }

with test_tabs

test "the panels and the news fit a phone, upright or sideways, and none covers another" {
  set_time_limit(10m)
  (width, height) = each((320, 568), (390, 800), (568, 320), (667, 375), (740, 360))
  var visit = Visit(width: width, height: height, has_touch: true)

  // A tended grove in the monsoon has long figures.
  visit.call_gardener()
  visit.pass(136)
  expect visit.tab.has_text(css(".toast"), "The monsoon has come")
  expect visit.tab.count(css(".panel, .toast")) == 5
  expect_all_to_fit(visit)
}

test "on any phone, the panels leave the limbs in sight, and no pile of news covers a panel" {
  set_time_limit(10m)
  (width, height) = each((320, 568), (390, 800), (568, 320), (667, 375), (740, 360), (844, 390))
  var visit = Visit(width: width, height: height, has_touch: true)

  // These are the longest news and the longest hint.
  visit.tab.press("f")
  visit.twin.settings.is_hurried = true
  visit.pass(48)
  expect visit.tab.has_text(css(".toast"), "The first trunk has died.")
  expect visit.tab.has_text(css(".hint"), "100% of the tree would fall")
  expect_all_to_fit(visit)

  // A leader walks at up to about 7 meters, and its roots go down to the ground.
  (top, bottom) = (visit.pixel_of(0, 7).1, visit.pixel_of(0, 0).1)
  for panel in visit.tab.bounding_boxes(css(".panel")) {
    expect panel.y + panel.height <= top or panel.y >= bottom
  }

  // The last three of these are refused, and each refusal is news.
  for _ in 0..6 { visit.tab.press("enter") }
  expect visit.tab.has_text(css(".toast"), "Three roots are hanging.")
  expect_all_to_fit(visit)
}

test "an upright phone shows both waiting tips, and a tap under one grows a pillar" {
  set_time_limit(6m)
  var visit = Visit(width: 390, height: 700, has_touch: true)
  expect visit.span() == (150 - 595, 1190)
  visit.pass(36)
  (west, width) = visit.span()
  expect visit.twin.grove.straining_tips().count(tip => west < tip.x < west + width) == 2

  visit.tap_at(4, 0)
  visit.pass(25)
  [_, pillar] = visit.trunks() else panic("there should be one pillar")
  expect pillar is 370..=430
  visit.look()
  expect is_bark(visit.color_at(F32(pillar) / 100, 1)) and is_green(visit.color_at(2, 1))
}

test "the help opens at its top, and the arrow keys scroll it and leave the land alone" {
  set_time_limit(6m)
  var visit = Visit(width: 320, height: 568, has_touch: true)
  span = visit.span()
  visit.tab.tap("How to play")
  top = visit.tab.bounding_box(css("dialog h2")).y
  visit.tab.press("right")
  expect visit.span() == span
  expect top > 0.0
  visit.tab.press("down")
  visit.pass(1)
  expect visit.tab.bounding_box(css("dialog h2")).y < top

  visit.tab.tap("Back to the tree")
  visit.tab.press("right")
  expect visit.span().0 > span.0
}
