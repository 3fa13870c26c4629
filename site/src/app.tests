import test_tabs { css }
import ./tab { flop_on, news, open_game, score }

with test_tabs

test "the shortcuts do what the help says, and rest while it's open" {
  tab = open_game()
  flop_on(tab, "A5 A5 A5")
  tab.press("?")
  expect tab.is_visible("Restart the night")
  tab.press("r")
  tab.press("escape")
  tab.press("u")
  expect score(tab) == "2 flops Par 1"
  tab.press("r")
  tab.press("h")
  expect news(tab) == "Flop on the star, at D2. That will do it."
  tab.press("n")
  expect tab.is_visible("Your fortnight")
}

test "random clicks, keys and reloads never break the page" {
  set_time_limit(120s)
  tab = open_game()
  tab.run_random_steps(60)
  expect tab.texts(css("h1")) == ["Everyone on One Mattress"]
}
