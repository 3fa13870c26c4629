// These play by keyboard, and watch where the focus goes.
import test_tabs { becomes_true, wait }
import ./tab { choose_night, open_game, square }

with test_tabs

test "after U on the banner, the square that woke Mum has the focus, and the arrows work" {
  tab = open_game()
  choose_night(tab, 2)
  tab.press_in(square("G5"), "enter")
  wait(6s)
  tab.press("enter")
  expect becomes_true(6s, () => tab.is_focused("Take it back"))
  tab.press("u")
  expect tab.is_focused(square("G5"))
  tab.press("left")
  expect tab.is_focused(square("F5"))
}

test "when Enter on Undo turns it gray, the bed gets the focus" {
  tab = open_game()
  tab.press_in(square("A5"), "enter")
  tab.press_in("Undo", "enter")
  expect tab.is_disabled("Undo") and tab.is_focused(square("A5"))
}
