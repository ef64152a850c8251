import test_tabs { BrowserTab, becomes_true, css, open_blank_tab, open_tab, wait }
import ../helpers/groves { expect_the_same }
import ../helpers/visits { Visit, is_bark, kept_in, pruning_visit }
import ../helpers/worlds { text_with_pillar }
import ../life/grove { Grove }
import ../rules/tree { Tree }
import ../world { Settings }

with test_tabs

const lost = "Your last grove couldn't be brought back."
const refused = "This browser can't keep your grove."
const elsewhere = "Your grove has been opened somewhere else."

// A hurried year takes half a second, which is two frames.
fn hurry_to(visit: Visit, year: Int) {
  loop {
    now = visit.figure("Year").to_int() else panic("that isn't a year")
    if now >= year { return }
    wait(250ms * ((year - now) * 2 - 1))
  }
}

// The page's grove at the start of year 150, when the gardener has tended it from the first.
fn tended_grove(browser: Str, reloads: [Int]) -> Grove {
  visit = Visit(browser: browser)
  visit.tab.press("g")
  visit.tab.press("f")
  for year in reloads {
    hurry_to(visit, year)
    visit.tab.reload()
  }

  hurry_to(visit, 149)
  visit.tab.press("p")
  var world = kept_in(visit.tab)
  visit.tab.close()

  // Frames don't end on the same ticks in every visit, so the last few are taken here.
  world.settings.is_paused = false
  while world.grove.year() < 150 { world.advance(0.01) }
  world.grove
}

test "a root that was dropped just before a reload grows into the same pillar" {
  set_time_limit(6m)
  var visit = Visit()
  expect visit.tab.count(css(".toast")) == 0
  visit.pass(40)
  visit.click_at(3, 0)
  visit.tab.reload()
  expect ["Year", "Roots ready", "Pillars"].map(name => visit.figure(name)) == ["21", "2", "0"]
  visit.pass(59)
  expect ["Year", "Spread", "Pillars"].map(name => visit.figure(name)) == ["50", "16 m", "1"]
  visit.look()
  pillar = F32(visit.trunks()[1]) / 100
  expect is_bark(visit.color_at(0, 1.5)) and is_bark(visit.color_at(pillar, 1.5))

  // It's nearly dusk, so the leaves are dark.
  expect visit.colors_along(-1.6, 1.6, 7.3).count(leaf => leaf.g > max(leaf.r, leaf.b)) >= 14
}

test "a tended grove that's reloaded four times is the same in year 150 as one that wasn't" {
  set_time_limit(10m)
  interrupted = tended_grove("reloaded", [60, 96, 109, 111])
  expect interrupted.tree.joints.count(joint => joint.has_trunk()) > 20
  expect_the_same(interrupted, tended_grove("unbroken", []))
}

test "an hour after its tab was closed, a grove has the same year, view and buttons" {
  set_time_limit(6m)
  var visit = Visit()
  visit.pass(78)
  for button in ["Pause", "Show the water"] { visit.tab.click(button) }
  visit.travel_to(47.5)
  visit.tab.press("-")
  visit.pass(3)
  span = visit.span()
  expect span.0 + span.1 / 2 is 4730..=4770 and span.1 > 4480
  visit.tab.close()
  wait(1h)

  var next = Visit()
  next.pass(3)
  expect next.figure("Year") == "40" and next.span() == span
  expect next.tab.count(css("[aria-pressed=true]")) == 2
  for button in ["Pause", "Show the water"] {
    expect next.tab.attribute(button, "aria-pressed") == "true"
  }
}

test "what's kept is never two seconds old, and no years pass while the page is closed" {
  set_time_limit(6m)
  var visit = Visit()
  for _ in 0..8 {
    wait(750ms)
    visit.twin.advance(0.75)
    expect visit.twin.grove.now - kept_in(visit.tab).grove.now is 0..=20
  }

  year = kept_in(visit.tab).grove.year()
  visit.tab.close()
  wait(1h)
  expect Visit().figure("Year") == "{year}"
}

test "each button, and a new seedling, is kept at once" {
  tab = open_tab("/")
  button = each("Show the load", "Show the water", "Pause", "Hurry", "Let the gardener choose")
  tab.click(button)
  tab.reload()
  expect tab.attribute(button, "aria-pressed") == "true"

  tab.click("Plant again")
  tab.click("Plant")
  expect kept_in(tab).grove.tree != World(1).grove.tree
    and tab.count(css("[aria-pressed=true]")) == 0
}

test "news that was told just before a reload isn't told again" {
  set_time_limit(6m)
  var world = World(1)
  world.advance(each(147.0, 147.25, 147.5, 147.75))
  hollow = "The first trunk is growing hollow."
  visit = Visit()
  visit.tab.store(:local, grove_key, keepsake.text_of(world))
  visit.tab.reload()
  expect becomes_true(3s, () => visit.tab.is_visible(hollow))
  visit.tab.reload()
  wait(3s)
  expect visit.figure("Year") == "76" and visit.tab.count(css(".toast")) == 0
}

test "kept text that has been cut off, or edited against the rules, gives way to a seedling" {
  var world = World(1)
  world.advance(100)
  text = keepsake.text_of(world)
  tab = open_blank_tab()
  tab.store(
    :local,
    grove_key,
    each(
      Text(text[..text.size / 2]),
      text.replace(`"root":"bare"`, `"root":{"hanging":0}`),
      "[".repeat(100_000),
      "",
    ),
  )

  tab.visit("/")
  expect tab.texts(css(".readout dd"))[0] == "1" and tab.is_visible(lost)
  tab.reload()
  expect not tab.is_visible(lost)
}

test "with the storage full, play goes on, the page says so once, and it keeps the grove when it can" {
  set_time_limit(6m)
  var visit = Visit()
  visit.tab.store(:local, grove_key, none)
  visit.tab.set_storage_full(true)
  visit.tab.reload()
  expect visit.tab.count(css(".toast")) == 1 and visit.tab.is_visible(refused)
  visit.pass(12)
  for second in 12..60 {
    if second == 40 { visit.click_at(3, 0) }
    expect visit.tab.count(css(".toast")) == 0
    visit.pass(1)
  }

  expect visit.figure("Year") is "30" | "31" and visit.figure("Pillars") == "1"
  visit.tab.set_storage_full(false)
  visit.pass(2)
  expect kept_in(visit.tab).grove.year() >= 31
}

test "a seedling that's planted in a second tab is kept, and the first tab never replaces it" {
  set_time_limit(10m)
  var first = Visit()
  first.pass(98)
  second = Visit()
  expect second.figure("Year") is "49" | "50"
  second.tab.click("Plant again")
  second.tab.click("Plant")
  wait(10s)
  second.tab.close()

  // The first tab is left alone, and then hears the keys that close it.
  first.pass(30)
  expect first.figure("Year") == "50" and first.tab.is_visible(elsewhere)
  first.tab.key_down("shift")
  first.tab.key_up("shift")
  first.tab.press("ctrl+w")
  first.pass(2)
  first.tab.close()
  expect Visit().figure("Year") is "5" | "6"
}

fn year_spread_and_water(visit: Visit) -> List<Text> {
  ["Year", "Spread", "Drawn"].map(name => visit.figure(name))
}

// Hurries a paused grove on, and pauses it again.
fn play_to(visit: Visit, year: Int) {
  for key in ["f", "p"] { visit.tab.press(key) }
  hurry_to(visit, year)
  for key in ["p", "f"] { visit.tab.press(key) }
}

// The message's backdrop covers the page, so that's what takes a click in the target's place.
fn click_where(tab: BrowserTab, target: Str) {
  (box, message) = (tab.bounding_box(target), tab.bounding_box(css("dialog")))
  tab.point_at(css("dialog"), box.x + 10.0 - message.x, box.y + 10.0 - message.y)
  tab.pointer_down()
  tab.pointer_up()
}

test "a click, F11 and F5 in an old tab leave the grove that was played in a newer one" {
  set_time_limit(10m)
  first = Visit(kept: text_with_pillar(30))
  expect first.figure("Spread") == "12 m"
  second = Visit()
  play_to(second, 70)
  second.tab.close()

  click_where(first.tab, css("h1"))
  for key in ["F11", "F5"] { first.tab.press(key) }
  expect kept_in(first.tab).grove.year() == 70 and first.tab.is_visible(elsewhere)
  first.tab.reload()
  expect year_spread_and_water(first) == ["70", "19 m", "572 L"]
  expect not first.tab.is_visible(elsewhere)
}

test "a running grove stands still once a second tab opens it, until it's carried on here" {
  set_time_limit(10m)
  first = Visit(kept: text_with_pillar(30, is_paused: false))
  first.tab.press("c")
  second = Visit()
  second.tab.press("p")
  wait(1500ms)
  year = first.figure("Year")
  wait(1m)
  expect first.figure("Year") == year and first.tab.is_visible(elsewhere)
  expect first.tab.texts(css("dialog button")) == ["Carry on here"]

  // The second tab opened in the middle of a year.
  second.tab.press("p")
  while second.figure("Year") != "50" { wait(250ms) }
  second.tab.press("p")
  first.tab.click("Carry on here")
  expect becomes_true(2s, () => second.tab.is_visible(elsewhere))
  expect year_spread_and_water(first) == ["50", "16 m", "212 L"]
  expect first.figure("Roots ready") == "3" and first.tab.count(css("dialog")) == 0
  expect first.tab.count(css("[aria-pressed=true]")) == 1
  expect first.tab.attribute("Pause", "aria-pressed") == "true"
}

// Back brings a page up just as it was left, and it has heard nothing of the later visit.
test "a click, a tap or Enter on an earlier visit's page leaves the later visit's grove" {
  set_time_limit(6m)
  var visit = Visit(kept: text_with_pillar(30))
  visit.tab.store(:local, keeper_key, "a later visit", is_heard: false)
  visit.tab.store(:local, grove_key, text_with_pillar(70), is_heard: false)
  match each("click", "tap", "enter") {
    "click" => visit.click_at(-2, 0)

    // The message's button appears right under this tap, which mustn't press it.
    "tap" => visit.tap_at(1.5, 2.1)
    key => visit.tab.press(key)
  }

  expect kept_in(visit.tab).grove.year() == 70 and visit.tab.is_visible(elsewhere)
  visit.tab.reload()
  expect visit.figure("Year") == "70" and visit.figure("Roots ready") == "3"
}

test "carrying on here drops an open question and the last cut, and leaves the keys to the grove" {
  set_time_limit(6m)
  var visit = pruning_visit(50)
  visit.click_pillar()
  wait(1s)
  match each("cut", "Plant again", "How to play") {
    "cut" => visit.click_at(0.58, 3.79)
    button => visit.tab.click(button)
  }

  expect visit.tab.count(css("dialog")) == 1
  _ = open_tab("/")
  wait(2s)
  expect visit.tab.texts(css("dialog button")) == ["Carry on here"]
  visit.tab.press("escape")
  expect visit.tab.count(css("dialog")) == 0 and visit.tab.is_disabled("Put back")
  visit.tab.press("enter")
  expect visit.figure("Spread") == "13 m" and visit.figure("Roots ready") == "2"
}

test "an out-of-date page shows its message, and not its old news" {
  tab = open_blank_tab()
  tab.store(:local, grove_key, "")
  tab.visit("/")
  expect tab.is_visible(lost)
  _ = open_tab("/")
  wait(2s)
  expect tab.is_visible(elsewhere) and not tab.is_visible(lost)
}

test "two pages that can't be kept both play on, and the later is kept once there's room" {
  first = open_blank_tab()
  first.store(:local, grove_key, text_with_pillar(30))
  first.visit("/")
  first.set_storage_full(true)
  wait(1s)
  second = open_blank_tab()
  second.set_storage_full(true)
  second.visit("/")
  second.press("l")
  wait(3s)
  for tab in [first, second] {
    expect tab.is_visible(refused) and not tab.is_visible(elsewhere)
  }

  for tab in [first, second] { tab.set_storage_full(false) }
  wait(3s)
  expect kept_in(second).settings.lens == :load and not second.is_visible(elsewhere)
}

test "a page that couldn't be kept plays on, but never replaces a grove that was kept since" {
  tab = open_blank_tab()
  tab.store(:local, grove_key, text_with_pillar(30))
  tab.store(:local, keeper_key, "another page")

  // It may have been refused from the start, so that the other page never heard of it.
  is_named = each(true, false)
  if is_named { tab.visit("/") }
  tab.set_storage_full(true)
  if not is_named { tab.visit("/") }
  tab.press("l")
  tab.set_storage_full(false)
  tab.store(:local, keeper_key, "another page", is_heard: false)
  tab.store(:local, grove_key, text_with_pillar(70), is_heard: false)
  tab.press("enter")
  wait(3s)
  expect tab.texts(css(".readout dd"))[..4] == ["30", "12 m", "1", "2"]
  expect kept_in(tab).grove.year() == 70 and not tab.is_visible(elsewhere)
}

test "the grove is kept again after the storage has been cleared" {
  tab = open_tab("/")
  for key in [grove_key, keeper_key] { tab.store(:local, key, none) }
  wait(2s)
  expect kept_in(tab).grove.year() == 1 and not tab.is_visible(elsewhere)
}

type TabNumber = Int where 0 <= it < 3
type Use = open | key(Key) | help | click | plant | carry_on | pause
type Key = l | w | p | f | g | c | u | n | enter | escape | right | x

fn act(tab: BrowserTab, use: Use) {
  is_clear = tab.count(css("dialog")) == 0
  match use {
    :open => tab.visit("/")
    :key(key) => tab.press(key.name)
    :help => tab.press("?")
    :click => if is_clear { tab.click(css("h1")) }
    :plant => if is_clear {
      tab.click("Plant again")
      tab.click("Plant")
    }
    :carry_on => if tab.is_visible(elsewhere) { tab.click("Carry on here") }
    :pause => wait(2s)
  }
}

// All but the view, which can be kept a second after it has moved.
fn tree_and_buttons_kept(tab: BrowserTab) -> (Tree, Settings) {
  world = kept_in(tab)
  (world.grove.tree, world.settings)
}

// The figures, and the buttons that are kept.
fn figures_and_buttons(tab: BrowserTab) -> List<Text> {
  tab.texts(css(".readout dd"))
    + List.filled_by(5, k => "{tab.count(css(".controls :nth-child({k + 1})[aria-pressed=true]"))}")
}

// With no GPU nothing grows, so only what's done to a page can change its grove. A page may be used
// before it has noticed another, or with its help or a question open.
test "whatever is done in three tabs, only the one that last opened the grove can change it" (
  steps: [(TabNumber, Use); 12],
) {
  set_time_limit(10m)
  tabs = List.filled_by(3, _ => open_blank_tab())
  tabs[0].store(:local, grove_key, text_with_pillar(30))
  for tab in tabs { tab.visit("/") }

  var latest = 2
  for (k, use) in steps {
    (kept, shown) = (tree_and_buttons_kept(tabs[k]), figures_and_buttons(tabs[latest]))
    is_answer = use is :carry_on | :key(:enter | :escape) and tabs[k].is_visible(elsewhere)
    is_opening = use == :open or is_answer
    act(tabs[k], use)
    if is_opening {
      latest = k
      expect figures_and_buttons(tabs[k]) == shown and tabs[k].count(css("dialog")) == 0
    }

    if use == :pause {
      for other, tab in tabs { expect tab.is_visible(elsewhere) == (other != latest) }
    } else if is_opening or k != latest {
      expect tree_and_buttons_kept(tabs[k]) == kept
    }
  }

  // What's kept is the grove of the page that was last played.
  shown = figures_and_buttons(tabs[latest])
  expect figures_and_buttons(open_tab("/")) == shown
}
