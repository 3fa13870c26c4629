import test_tabs { css }
import ./tab {
  ask_for, choose_night, flop_on, goals, heading, news, open_game, score, square, stars_won,
  wait_for_bed,
}

with test_tabs

test "a flop bumps, bounces and rolls the family, and says so" {
  tab = open_game()
  flop_on(tab, "D2")

  // Pip flies into Otis, so he is bumped too.
  expect news(tab)
    == "Bumped: Dad, Mum, Biscuit, Otis and Pip. Bounced: Biscuit and Pip. "
      + "Rolled: Biscuit, Otis, Pip and Crumpet."
  expect goals(tab)[0] == "7 of 7 heads on pillows"
  expect score(tab) == "1 flop Par 1"
}

test "the news says whom the blanket spared, after who was bumped" {
  tab = open_game()
  choose_night(tab, 14)
  tab.click(square("D3"))
  expect news(tab)
    == "Bumped: Mum and Ivy. Spared by the blanket: Dad and Biscuit. Bounced: Ivy. Rolled: Pip."
  choose_night(tab, 7)
  tab.click(square("C3"))
  expect news(tab)
    == "Bumped: Biscuit. Spared by the blanket: Crumpet. Bounced: Biscuit and Crumpet. "
      + "Rolled: Biscuit, Otis and Crumpet."
}

test "a flop that stirs nobody says so and still counts, and three over par earns one star" {
  tab = open_game()
  choose_night(tab, 3)
  flop_on(tab, "G5 G5")
  expect score(tab) == "2 flops Par 2" and news(tab) == "Nobody stirred."
  flop_on(tab, "G5 A5 E2")
  expect stars_won(tab) == "1 of 3 stars"
  expect tab.texts(css(".ending p")) == ["Settled in 5 flops. It can be done in 2."]
}

test "a flop onto a sleeper is refused, and isn't counted" {
  tab = open_game()
  flop_on(tab, "C1")
  expect news(tab) == "That's Dad! Flop onto an empty square."
  expect score(tab) == "0 flops Par 1" and tab.is_disabled("Undo")
}

test "a press while the bed is moving skips to the end of the flop" {
  tab = open_game()
  tab.click(square("D2"))
  tab.click(square("A5"))
  expect goals(tab)[0] == "7 of 7 heads on pillows" and score(tab) == "1 flop Par 1"
}

test "Undo takes back one flop, and Restart all of them" {
  tab = open_game()
  flop_on(tab, "C5 C5")
  expect tab.name_of(square("E5")).contains("Ivy with 4 bumps left")
  tab.click("Undo")
  expect score(tab) == "1 flop Par 1"
  tab.click("Restart")
  expect score(tab) == "0 flops Par 1" and tab.is_disabled("Undo")
  expect tab.name_of(square("D5")) == "D5, sag 15, Ivy with 5 bumps left, pillow"
}

test "Undo in the middle of a flop stops it for good" {
  tab = open_game()
  tab.click(square("D2"))
  test_tabs.wait(1s)
  tab.click("Undo")
  always(() => goals(tab)[0] == "3 of 7 heads on pillows", () => test_tabs.wait(3s))
}

test "while the bed is being made, nothing is a flop, an undo, a restart or a hint" {
  tab = open_game()
  tab.set_reduced_motion(true)
  tab.click(square("A5"))
  ask_for(tab, "Rowdy", "12")

  // D2 would win the night that was left.
  tab.click(square("D2"))
  for key in ["enter", "space", "u", "r", "h"] { tab.press(key) }
  for _ in 0..2 { tab.tap(square("D2")) }
  expect tab.is_visible("Making the bed…") and not tab.is_visible("Lights out")
  wait_for_bed(tab)
  expect heading(tab) == "Rowdy 12, 0 flops" and news(tab).starts_with("Pick an empty square")
  expect tab.stored(:local, "mattress-scores") is none
}
