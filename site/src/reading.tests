// The help, and the question of planting again.
import test_tabs { css, open_tab }
import ./helpers/visits { Visit }

with test_tabs

test "the grove stands still behind a dialog, and goes on as it was when that closes" {
  set_time_limit(6m)
  (opener, closer) = each(("How to play", "Back to the tree"), ("Plant again", "Cancel"))
  var visit = Visit()
  visit.pass(22)
  visit.tab.click(opener)
  visit.pass(30)
  visit.tab.click(closer)
  expect visit.figure("Year") == "12" and visit.tab.attribute("Pause", "aria-pressed") == "false"
  visit.pass(10)
  expect visit.figure("Year") == "17"

  visit.tab.click("Pause")
  visit.tab.click(opener)
  visit.pass(4)
  visit.tab.press("escape")
  visit.pass(4)
  expect visit.tab.count(css("dialog")) == 0
  expect visit.figure("Year") == "17" and visit.tab.attribute("Pause", "aria-pressed") == "true"
}

test "the help says by when a root has to land" {
  tab = open_tab("/")
  tab.click("How to play")
  expect tab.has_text(css("dialog"), "dry die in year 108, so a root has to land before then.")
}
