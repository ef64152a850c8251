import test_tabs { open_tab }

with test_tabs

test "holding any shortcut does just what pressing it does" {
  key = each(Command.all).keys
  (pressed, held) = (open_tab("/"), open_tab("/"))
  untouched = pressed.screen()
  pressed.press(key)
  expect pressed.screen() != untouched

  held.key_down(key)
  for _ in 0..2 {
    held.key_repeat(key)
    expect held.screen() == pressed.screen()
  }
}
