import test_tabs { BrowserTab, css, wait }
import ./tab { news, open_game, painted, score, square }

with test_tabs

// Whether the orange middle of the target is painted on A5, which has no sag on the first night.
fn is_aimed_at_a5(tab: BrowserTab) -> Bool {
  wait(1s)
  color = painted(tab, 97.0, 563.0)
  (color.r, color.g, color.b) == (255, 138, 92)
}

test "pointing at a square forecasts the flop without making it" {
  tab = open_game()
  expect not is_aimed_at_a5(tab)
  tab.hover(square("A5"))
  expect is_aimed_at_a5(tab) and score(tab) == "0 flops Par 1"
  tab.hover(css("h1"))
  expect not is_aimed_at_a5(tab)
}

test "the keyboard's focus on a square forecasts its flop" {
  tab = open_game()
  tab.press_in(square("B5"), "left")
  expect is_aimed_at_a5(tab)
}

test "a finger aims with one tap, and flops with a second on the same square" {
  tab = open_game()
  tab.tap(square("B5"))
  tab.tap(square("A5"))
  expect news(tab) == "Tap A5 again to flop there."
  expect is_aimed_at_a5(tab) and score(tab) == "0 flops Par 1"
  tab.tap(square("A5"))
  expect score(tab) == "1 flop Par 1"

  // The next flop there has to be aimed afresh.
  tab.tap(square("A5"))
  expect score(tab) == "1 flop Par 1"
}

test "the page stops asking for a second tap once the aim has gone" {
  tab = open_game()
  tab.tap(square("A5"))
  tab.tap("Sound")
  expect not is_aimed_at_a5(tab)
  expect news(tab).starts_with("Pick an empty square to flop on.")
}
