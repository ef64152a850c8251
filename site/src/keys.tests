// Playing by the keyboard.
import test_tabs { css, open_tab, role, wait }
import ./helpers/visits { Visit }

with test_tabs

test "README.md's steps grow a first pillar, early or late in year 21" {
  set_time_limit(6m)
  var visit = Visit()
  visit.pass(40)
  for _ in 0..each(0, 6) { visit.next_frame() }
  visit.toggle_pause()
  expect visit.figure("Year") == "21" and visit.tab.count(css(".waiting")) == 2
  for key in ["right", "right", "enter"] { visit.tab.press(key) }
  expect visit.figure("Roots ready") == "2"
  visit.live_until(25)
  expect visit.figure("Pillars") == "1"
}

// A root descends 90 cm a second. Here the lowest limb is 4 m up, and the highest is 8 m.
test "the up and down arrows choose which limb Enter drops a root from" {
  set_time_limit(6m)
  var visit = Visit()
  visit.pass(70)
  for _ in 0..12 { visit.tab.press("up") }
  visit.tab.press("enter")
  visit.pass(6)
  expect visit.figure("Pillars") == "0" and visit.figure("Roots ready") == "2"

  for _ in 0..12 { visit.tab.press("down") }
  visit.tab.press("enter")
  visit.pass(6)
  expect visit.figure("Pillars") == "2"
}

test "Enter drops a root after a trip by the map" {
  set_time_limit(6m)
  var visit = Visit()
  visit.pass(30)
  visit.travel_to(3)
  visit.tab.press("enter")
  expect visit.figure("Roots ready") == "2"
}

test "Enter presses the button that has the focus, and anywhere else it drops a root" {
  set_time_limit(6m)
  var visit = Visit()
  visit.pass(30)
  for k, target in [css("h1"), css(".readout dt", text: "Drawn"), css(".overview svg")] {
    visit.tab.click(target)
    visit.tab.press("enter")
    expect visit.figure("Roots ready") == "{2 - k}"
  }

  // A fourth root brings up some news, which has a button too.
  visit.tab.press("enter")
  visit.tab.press_in("Dismiss", "enter")
  visit.pass(1)
  expect visit.tab.count(css(".toast")) == 0

  visit.pass(10)
  visit.tab.press("enter")
  expect visit.figure("Roots ready") == "2"
  visit.tab.press_in("Pause", "enter")
  expect visit.tab.attribute("Pause", "aria-pressed") == "true"
  visit.tab.press_in("How to play", "enter")
  visit.tab.press_in("Back to the tree", "enter")
  expect visit.figure("Roots ready") == "2"
}

test "holding Enter drops only one root" {
  set_time_limit(6m)
  var visit = Visit()
  visit.pass(30)
  visit.tab.key_down("enter")
  for _ in 0..2 { visit.tab.key_repeat("enter") }
  visit.tab.key_up("enter")
  expect visit.figure("Roots ready") == "2"
}

fn tips_by_tabbing() -> List<Text> {
  tab = open_tab("/")
  var tips = List<Text>()
  for _ in 0..20 {
    tab.press("tab")
    wait(1s)
    tips.append(tab.texts(role(:tooltip)))
  }

  tips
}

test "the keys can find out what Drawn means" {
  expect tips_by_tabbing().has("Liters of water that the trunks draw each day")
}

test "every tooltip on the page can be reached by Tab" {
  expect Set.of(tips_by_tabbing()).size == open_tab("/").count(css("[data-tip]"))
}
