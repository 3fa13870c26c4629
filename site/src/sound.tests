import test_tabs { becomes_true, css }
import ./tab { open_game, square }

with test_tabs

test "turning the sound off lasts, and the game plays without it" {
  tab = open_game()
  expect tab.attribute("Sound", "aria-pressed") == "true"
  tab.click("Sound")
  tab.reload()
  expect tab.attribute("Sound", "aria-pressed") == "false"
  tab.click(square("D2"))
  expect becomes_true(6s, () => tab.is_visible(css(".ending")))
}
