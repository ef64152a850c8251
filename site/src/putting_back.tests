// Putting a cut back in the page.
import test_tabs { TestColor, css, open_tab, wait }
import ./helpers/groves { expect_the_same, with_pillar }
import ./helpers/visits {
  Visit, expect_all_to_fit, is_bark, is_blue, kept_in, pillar_height, pillar_middle, pillar_x,
  pruning_visit,
}

with test_tabs

const news = "The cut has been put back."
const news_of_part = "Only part of the cut could be put back."
const news_of_none = "None of the cut could be put back."

fn is_dimmed(visit: Visit) -> Bool { visit.tab.is_disabled("Put back") }

// A dimmed button still takes a click, so this one goes to its place.
fn expect_nothing_to_put_back(visit: Visit) {
  expect is_dimmed(visit)
  (before, news_count) = (kept_in(visit.tab).grove, visit.tab.count(css(".toast")))
  shown = visit.figures()
  visit.tab.press("u")
  visit.tab.point_at(css("[aria-label='Put back']"), 10.0, 10.0)
  visit.tab.pointer_down()
  visit.tab.pointer_up()
  expect visit.figures() == shown and visit.tab.count(css(".toast")) == news_count
  expect_the_same(kept_in(visit.tab).grove, before)
}

// The pillar, and the limb that it bears at each height that it falls through.
fn colors_of_the_limb(edit visit: Visit) -> List<TestColor> {
  visit.tab.hover(css("h1"))
  visit.look()
  List.filled_by(14, k => F32(k) / 2).flat_map(up => visit.colors_along(2.8, 10, up))
}

test "a cut that's put back while its wood is falling leaves no trace" {
  set_time_limit(12m)
  var visit = pruning_visit(50)
  expect_nothing_to_put_back(visit)
  uncut = colors_of_the_limb(edit visit)
  visit.click_pillar()
  expect not is_dimmed(visit) and visit.figures() == ["13 m", "0", "3", "121 L", "121 L"]

  for _ in 0..2 { visit.next_frame() }
  visit.tab.press("u")
  expect visit.figures() == ["16 m", "1", "3", "212 L", "212 L"]
  expect visit.tab.is_visible(news) and is_dimmed(visit)
  expect colors_of_the_limb(edit visit) == uncut

  visit.live_until(80)
  expect visit.figures() == ["20 m", "1", "3", "306 L", "306 L"]
  expect_the_same(kept_in(visit.tab).grove, with_pillar(80))
}

test "with Prune off, two trees are made one again" {
  set_time_limit(6m)
  var visit = pruning_visit(50)
  visit.click_at(1.59, 3.98)
  expect visit.tab.is_visible("The grove is now 2 trees.")
  visit.toggle_pruning()
  visit.tab.click("Put back")
  whole = kept_in(visit.tab).grove
  expect whole.flow.tree_count(whole.tree.joints) == 1 and visit.figure("Shared") == "212 L"
  expect whole.flow.shares.count(share => share > 0) == 165
}

test "the year doesn't go back, a new root still hangs, and the old tip leads again" {
  set_time_limit(6m)
  var visit = pruning_visit(50)
  visit.click_pillar()
  visit.toggle_pruning()
  visit.live_until(53)
  visit.click_at(-3, 0)
  expect visit.figures() == ["14 m", "0", "2", "127 L", "127 L"]
  expect visit.tab.count(css(".waiting[cx='700']")) == 1

  visit.tab.press("u")
  expect visit.figure("Year") == "53" and visit.figures() == ["17 m", "1", "2", "218 L", "218 L"]
  expect [".waiting", ".waiting[cx^='-']", ".waiting[cx='996']"].map(
    tips => visit.tab.count(css(tips))
  ) == [2, 1, 1]
}

test "the old pillar stands in place of a new root" {
  set_time_limit(6m)
  var visit = pruning_visit(50)
  visit.click_pillar()
  visit.toggle_pruning()
  visit.click_at(pillar_x, pillar_height)
  visit.live_until(51)
  expect visit.figures()[1..3] == ["0", "2"]
  visit.tab.press("u")
  expect visit.figures()[1..4] == ["1", "3", "214 L"] and visit.trunks() == [0, 315]
}

test "the forecast, the map and the tea drinkers follow at once, and the grove is kept" {
  set_time_limit(6m)
  var visit = pruning_visit(80)
  visit.click_pillar()
  visit.toggle_pruning()
  visit.tab.hover("Put back")
  expect visit.hint().contains("100% of the tree") and visit.tab.count(css(".canopy.green")) == 0

  visit.tab.click("Put back")
  expect visit.hint().contains("69% of the tree") and visit.tab.count(css(".canopy.green")) > 0
  visit.look()
  expect is_blue(visit.color_at(13.48, 0)) and is_bark(visit.color_at(3.3, 2))

  // The grove is kept each second anyway, so this time there's no wait before the reload.
  visit.pass(1)
  visit.toggle_pruning()
  visit.click_pillar()
  expect visit.trunks() == [0]
  visit.tab.press("u")
  visit.tab.reload()
  expect visit.trunks() == [0, 315] and visit.figure("Spread") == "20 m" and is_dimmed(visit)
}

test "only the last cut is put back, even if it left nothing alive" {
  set_time_limit(6m)
  var visit = pruning_visit(120)
  for (x, up) in [(F32(2.72), F32(4.64)), (pillar_x, pillar_middle)] {
    visit.pass(1)
    visit.click_at(x, up)
    wait(1s)
    visit.tab.click("Cut")
  }

  expect visit.hint().starts_with("Nothing is left alive.")
  visit.tab.press("u")
  expect visit.figures() == ["8 m", "1", "3", "125 L", "125 L"]
  expect visit.tab.count(css("dialog")) == 0
  expect_nothing_to_put_back(visit)
}

test "a cut can be put back in its tenth year, but not after that" {
  set_time_limit(6m)
  var visit = pruning_visit(50)
  visit.click_pillar()
  year = each(59, 60)
  visit.live_until(year)
  if year == 59 { visit.tab.press("u") } else { expect_nothing_to_put_back(visit) }
  expect visit.figure("Pillars") == (if year == 59 { "1" } else { "0" })
}

test "when none of a cut would return, the news says so, and the grove doesn't change" {
  set_time_limit(6m)
  var visit = pruning_visit(105)
  visit.click_at(-2.5, 4.6)
  visit.live_until(112)
  before = kept_in(visit.tab).grove
  visit.tab.press("u")
  expect visit.tab.is_visible(news_of_none) and not visit.tab.is_visible(news)
  expect visit.joint_count() == 71 and not is_dimmed(visit)
  expect_the_same(kept_in(visit.tab).grove, before)
}

test "when a pillar returns after the fall without its limbs, the news says that it's only part" {
  set_time_limit(6m)
  var visit = pruning_visit(109)
  visit.click_pillar()
  visit.live_until(110)
  expect visit.figures()[..2] == ["0 m", "0"]
  visit.tab.press("u")
  expect visit.tab.is_visible(news_of_part) and not visit.tab.is_visible(news)
  expect visit.figures()[..2] == ["0 m", "1"] and is_dimmed(visit)
}

test "a root that there's no room for can be put back later" {
  set_time_limit(6m)
  var visit = pruning_visit(50)
  visit.toggle_pruning()
  for x in [F32(-3), -2, 8] { visit.click_at(x, 0) }
  visit.live_until(51)
  visit.toggle_pruning()
  visit.click_at(7.79, 4.5)
  visit.toggle_pruning()
  visit.click_at(-4.2, 0)
  visit.tab.press("u")
  expect visit.tab.is_visible(news_of_none) and not is_dimmed(visit)

  visit.live_until(55)
  expect visit.figure("Roots ready") == "3"
  visit.tab.press("u")
  expect visit.tab.is_visible(news) and visit.figure("Roots ready") == "2"
  expect kept_in(visit.tab).grove.tree.joints
    .any(joint => joint.at.x == 779 and joint.root == :hanging(180))
}

test "a reload or a new seedling forgets the cut" {
  set_time_limit(6m)
  var visit = pruning_visit(50)
  visit.click_pillar()
  if each(true, false) {
    visit.tab.reload()
  } else {
    visit.tab.click("Plant again")
    visit.tab.click("Plant")
  }

  expect_nothing_to_put_back(visit)
  expect visit.figure("Pillars") == "0"
}

test "U does nothing behind a question, and a cut that's declined isn't the last cut" {
  set_time_limit(6m)
  var visit = pruning_visit(50)
  visit.click_pillar()
  visit.pass(1)
  visit.click_at(0.58, 3.79)
  expect visit.tab.has_text(css("dialog"), "Make this cut?")
  wait(1s)
  visit.tab.press("u")
  expect visit.figure("Pillars") == "0"
  visit.tab.click("Cancel")
  visit.tab.press("u")
  expect visit.figures() == ["16 m", "1", "3", "212 L", "212 L"]
}

test "on the smallest phones, every button is in sight, and one tap puts a cut back" {
  set_time_limit(6m)
  (width, height) = each((320, 568), (568, 320))
  var visit = pruning_visit(50, width: width, height: height, has_touch: true)
  for _ in 0..2 { visit.tap_pillar() }
  expect visit.figure("Pillars") == "0"
  visit.tab.tap("Put back")
  expect visit.figures() == ["16 m", "1", "3", "212 L", "212 L"] and visit.tab.is_visible(news)

  expect_all_to_fit(visit)
  buttons = visit.tab.bounding_boxes(css(".controls button"))
  expect buttons.size == 9
  for button in buttons {
    expect button.width >= 24.0 and 0.0 <= button.x and button.x + button.width <= F64(width)
  }
}

test "a phone has room for one piece of news, and shows this in place of the cut's own" {
  set_time_limit(6m)
  var visit = pruning_visit(50, width: 320, height: 568, has_touch: true)
  for _ in 0..2 { visit.tap_at(1.59, 3.98) }
  expect visit.tab.is_visible("The grove is now 2 trees.")
  visit.tab.tap("Put back")
  expect visit.tab.is_visible(news) and not visit.tab.is_visible("The grove is now 2 trees.")
}

// A touch screen has larger buttons, which mustn't wrap onto a second row under the news.
test "on a tablet, the news doesn't cover the buttons" {
  set_time_limit(6m)
  var visit = pruning_visit(50, width: 770, height: 1024, has_touch: true)
  for _ in 0..2 { visit.tap_pillar() }
  visit.tab.tap("Put back")
  expect visit.tab.is_visible(news)
  for width in [770, 800, 820] {
    visit.tab.resize(width, 1024)
    visit.width = width
    expect_all_to_fit(visit)
  }
}

test "the help explains Put back, and gives its key" {
  tab = open_tab("/")
  tab.click("How to play")
  expect tab.has_text(css("dialog"), "It works once, within 10 years of the cut")
  expect tab.has_text(css("dialog dl"), "Put back")
}
