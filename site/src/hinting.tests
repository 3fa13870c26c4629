import test_tabs { TestColor, wait }
import ./tab { choose_night, flop_on, news, open_game, painted, score, square, stars_won }

with test_tabs

test "a hint puts a star on the square that it names, until the next flop" {
  tab = open_game()
  choose_night(tab, 3)
  tab.click("Hint")
  wait(1s)
  expect news(tab) == "Flop on the star, at A3. You can be in bed in 2 flops."
  expect painted(tab, 97.0, 370.0) == TestColor { r: 255, g: 201, b: 60, a: 255 }
  flop_on(tab, "A3")
  expect painted(tab, 97.0, 370.0).r < 230
  tab.click("Hint")
  expect news(tab) == "Flop on the star, at E2. That will do it."
  flop_on(tab, "E2")
  expect tab.is_disabled("Hint")
}

test "a hint says how far to go back from a dead end" {
  tab = open_game()
  choose_night(tab, 2)
  flop_on(tab, "G5 G5")
  tab.click("Hint")
  expect news(tab) == "There's no quick way from here. Undo 2 flops, and ask again."
}

test "a hint sends you back to where you left the solution, and goes on from there" {
  tab = open_game()
  choose_night(tab, 13)
  flop_on(tab, "B1 B3 A1")
  tab.click("Hint")
  expect news(tab) == "There's no quick way from here. Undo 1 flop, and ask again."
  tab.click("Undo")
  expect news(tab) == "That flop never happened."
  tab.click("Hint")
  expect news(tab) == "Flop on the star, at C3. You can be in bed in 3 flops."
}

test "a hint on the last night keeps a good first flop, and undoes the two after it" {
  tab = open_game()
  choose_night(tab, 14)
  flop_on(tab, "D1 G1 G5")
  tab.click("Hint")
  expect news(tab) == "There's no quick way from here. Undo 2 flops, and ask again."
}

test "a hint finds a win in four flops, though that's over par, and following it earns two stars" {
  tab = open_game()
  tab.set_reduced_motion(true)
  choose_night(tab, 12)
  tab.click(square("B1"))
  for (name, promise) in [
    ("C3", "You can be in bed in 4 flops."), ("F5", "You can be in bed in 3 flops."),
    ("B1", "You can be in bed in 2 flops."), ("D2", "That will do it."),
  ] {
    tab.click("Hint")
    expect news(tab) == "Flop on the star, at {name}. {promise}"
    tab.click(square(name))
  }

  expect score(tab) == "5 flops Par 4" and stars_won(tab) == "2 of 3 stars"
}

test "a hint goes on from G5 on the ninth night, but not from G1 on the twelfth" {
  tab = open_game()
  (night, name, hint) = each(
    (9, "G5", "Flop on the star, at B5. You can be in bed in 4 flops."),
    (12, "G1", "There's no quick way from here. Undo 1 flop, and ask again."),
  )
  choose_night(tab, night)
  tab.click(square(name))
  tab.click("Hint")
  expect news(tab) == hint
}
