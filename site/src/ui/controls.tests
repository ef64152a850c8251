import test_tabs { BrowserTab, open_blank_tab }
import ../helpers/worlds { text_with_pillar }

with test_tabs

// Put back only does something after a cut, so the keys cut the pillar first.
fn tab_after_a_cut(browser: Str) -> BrowserTab {
  tab = open_blank_tab(browser: browser)
  tab.store(:local, "banyan.grove", text_with_pillar(50, is_paused: false))
  tab.visit("/")
  for key in ["c", "right", "right", "enter", "c"] { tab.press(key) }
  tab
}

test "holding any shortcut does just what pressing it does" {
  key = each(Command.all).keys
  (pressed, held) = (tab_after_a_cut("first"), tab_after_a_cut("second"))
  untouched = pressed.screen()
  pressed.press(key)
  expect pressed.screen() != untouched

  held.key_down(key)
  for _ in 0..2 {
    held.key_repeat(key)
    expect held.screen() == pressed.screen()
  }
}
