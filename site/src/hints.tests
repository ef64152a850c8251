// The hints and the news, as the page shows them.
import test_tabs { css }
import ./helpers/visits { Visit }

with test_tabs

// Paused at the start of a year, with the pointer off the land.
fn visit_that_grew_the_pillar(year: Int) -> Visit {
  var visit = Visit()
  visit.pause_in(21)
  visit.click_at(3, 0)
  visit.tab.hover(css("h1"))
  visit.live_until(year)
  visit
}

test "the hint says what a waiting limb needs, or which way it is" {
  set_time_limit(6m)
  var visit = visit_that_grew_the_pillar(30)
  expect visit.hint()
    == "A limb is waiting. Drop a root near its tip, or give its pillar time to thicken."
  visit.travel_to(-40)
  expect visit.hint() == "A limb is waiting off to the right. Drag the land, or use the map."
}

test "the hint puts a marked cut before a lens, that before a warning, and that before Prune" {
  set_time_limit(6m)
  var visit = visit_that_grew_the_pillar(80)
  visit.toggle_pruning()
  expect visit.hint()
    == "The first trunk is failing, and 69% of the tree would fall with it. Give the golden limbs roots."
  visit.tab.press("l")
  expect visit.hint()
    == "Green wood could reach much further. Red wood is at the limit of its supports."
  visit.tab.press("w")
  expect visit.hint()
    == "Each part of the tree shares what its own trunks draw. Brown wood gets none."
  visit.point_at_pillar()
  expect visit.hint() == "This cut would bring down 6% of the tree."
}

test "a root over the tea stall is warned of, meets the roof, withers and is ready again" {
  set_time_limit(6m)
  var visit = visit_that_grew_the_pillar(80)
  visit.click_at(10, 0)
  expect visit.hint() == "There's no soil there, only the tea stall's roof."
  expect visit.figure("Roots ready") == "2"
  visit.tab.hover(css("h1"))
  visit.live_until(82)
  expect visit.tab.is_visible("A root met the tea stall's roof, and will wither.")
  visit.live_until(84)
  expect visit.figure("Roots ready") == "3" and visit.figure("Pillars") == "1"
}

test "the news follows the gardener's grove to the well, the shrine and both ends of the land" {
  set_time_limit(10m)
  var visit = Visit()
  visit.call_gardener()
  visit.pause_in(48)
  expect visit.tab.is_visible("Your shade has reached the well, and someone comes to linger.")
  visit.live_until(101)
  expect visit.tab.is_visible("Your shade has reached the shrine, and someone comes to linger.")
  visit.live_until(110)
  expect visit.tab.is_visible("The first trunk has fallen. 4 trees live on, on their own pillars.")
  visit.live_until(120)
  expect visit.hint() == "One seedling has walked to both ends of the land."
}
