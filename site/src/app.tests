import test_tabs { css, wait }
import ./tab { choose_night, flop_on, goals, news, open_game, score, square, stars_won }

with test_tabs

test "each square says what's on it" {
  tab = open_game()

  // Dad gives 21, Mum 6 and the dog 8.
  expect tab.name_of(square("C1")) == "C1, sag 35, Dad with 4 bumps left, pillow"

  // Dad gives 7, Mum 6, the dog 8 and Pip 4.
  expect tab.name_of(square("D2")) == "D2, sag 25, your space"
  expect tab.name_of(square("D4")) == "D4, sag 10, blanket"
  expect goals(tab) == ["3 of 7 heads on pillows", "Your space is clear", "Everyone is asleep"]
  expect score(tab) == "0 flops Par 1"
}

test "a flop bumps, bounces and rolls the family, and says so" {
  tab = open_game()
  flop_on(tab, "D2")

  // Pip flies into Otis, so he is bumped too.
  expect news(tab)
    == "Bumped: Dad, Mum, Biscuit, Otis and Pip. Bounced: Biscuit and Pip. "
      + "Rolled: Biscuit, Otis, Pip and Crumpet."
  expect goals(tab)[0] == "7 of 7 heads on pillows"
  expect score(tab) == "1 flop Par 1"
}

test "the news says whom the blanket spared, after who was bumped" {
  tab = open_game()
  choose_night(tab, 14)
  tab.click(square("D3"))
  expect news(tab)
    == "Bumped: Mum and Ivy. Spared by the blanket: Dad and Biscuit. Bounced: Ivy. Rolled: Pip."
  choose_night(tab, 7)
  tab.click(square("C3"))
  expect news(tab)
    == "Bumped: Biscuit. Spared by the blanket: Crumpet. Bounced: Biscuit and Crumpet. "
      + "Rolled: Biscuit, Otis and Crumpet."
}

test "a flop onto a sleeper is refused, and isn't counted" {
  tab = open_game()
  flop_on(tab, "C1")
  expect news(tab) == "That's Dad! Flop onto an empty square."
  expect score(tab) == "0 flops Par 1" and tab.is_disabled("Undo")
}

test "Undo takes back one flop, and Restart all of them" {
  tab = open_game()
  flop_on(tab, "C5 C5")
  expect tab.name_of(square("E5")).contains("Ivy with 4 bumps left")
  tab.click("Undo")
  expect score(tab) == "1 flop Par 1"
  tab.click("Restart")
  expect score(tab) == "0 flops Par 1" and tab.is_disabled("Undo")
  expect tab.name_of(square("D5")) == "D5, sag 15, Ivy with 5 bumps left, pillow"
}

test "the arrow keys move over the bed and stop at its edge, and Enter flops" {
  tab = open_game()
  tab.focus(square("D3"))
  for key in ["left", "up", "up", "up", "right", "down"] { tab.press(key) }
  expect tab.is_focused(square("D2"))
  tab.press("enter")
  expect score(tab) == "1 flop Par 1"
}

test "a double click is one flop, even for someone who has turned motion off" {
  tab = open_game()
  tab.set_reduced_motion(each(false, true))
  tab.double_click(square("A5"))
  expect score(tab) == "1 flop Par 1"
}

test "a press while the bed is moving skips to the end of the flop" {
  tab = open_game()
  tab.click(square("D2"))
  tab.click(square("A5"))
  expect goals(tab)[0] == "7 of 7 heads on pillows" and score(tab) == "1 flop Par 1"
}

test "Undo in the middle of a flop stops it for good" {
  tab = open_game()
  tab.click(square("D2"))
  wait(1s)
  tab.click("Undo")
  always(() => goals(tab)[0] == "3 of 7 heads on pillows", () => wait(3s))
}

test "the shortcuts do what the help says, and rest while it's open" {
  tab = open_game()
  flop_on(tab, "A5 A5 A5")
  tab.press("?")
  expect tab.is_visible("Restart the night")
  tab.press("r")
  tab.press("escape")
  tab.press("u")
  expect score(tab) == "2 flops Par 1"
  tab.press("r")
  tab.press("h")
  expect news(tab) == "Flop on the star, at D2. That will do it."
  tab.press("n")
  expect tab.is_visible("Your fortnight")
}

test "the page fits a phone" {
  tab = open_game()
  tab.resize(360, 740)
  expect not tab.overflows_horizontally(css("html"))
  expect tab.bounding_box(square("A5")).width >= 44.0
}

test "random clicks, keys and reloads never break the page" {
  set_time_limit(120s)
  tab = open_game()
  tab.run_random_steps(60)
  expect tab.texts(css("h1")) == ["Everyone on One Mattress"]
}

test "a flop that stirs nobody says so and still counts, and three over par earns one star" {
  tab = open_game()
  choose_night(tab, 3)
  flop_on(tab, "G5 G5")
  expect score(tab) == "2 flops Par 2" and news(tab) == "Nobody stirred."
  flop_on(tab, "G5 A5 E2")
  expect stars_won(tab) == "1 of 3 stars"
  expect tab.texts(css(".ending p")) == ["Settled in 5 flops. It can be done in 2."]
}
