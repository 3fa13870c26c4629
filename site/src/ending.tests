import test_tabs { BrowserTab, css, wait }
import ./fortnight { nights }
import ./tab { choose_night, flop_on, goals, news, open_game, score, square, stars_won }

with test_tabs

fn ending(tab: BrowserTab) -> List<Text> { tab.texts(css(".ending h2, .ending p")) }

test "a win at par earns three stars once the bed is still, and leads to the next night" {
  tab = open_game()
  tab.click(square("D2"))
  expect not tab.is_visible(css(".ending"))
  wait(6s)
  expect ending(tab) == ["Good night, everyone", "Settled in 1 flop. It can't be done in fewer."]
  expect stars_won(tab) == "3 of 3 stars"
  tab.press("enter")
  expect tab.is_visible("Night 2 of 14")
    and tab.is_disabled("Undo")
    and tab.is_focused(square("D2"))
}

test "a slower win earns fewer stars, and the bed takes no more flops" {
  tab = open_game()
  flop_on(tab, "A5 C3 D2 A5")
  expect ending(tab) == ["Good night, everyone", "Settled in 3 flops. It can be done in 1."]
  expect stars_won(tab) == "2 of 3 stars"
}

test "Mum wakes on her second bump, and that can be taken back" {
  tab = open_game()
  choose_night(tab, 2)
  flop_on(tab, "G5")
  expect tab.name_of(square("F5")).contains("Mum with 1 bump left") and ending(tab).is_empty()
  flop_on(tab, "G5")
  expect ending(tab) == ["You woke Mum!", "“Do you have any idea what time it is?”"]
  expect goals(tab)[2] == "Mum woke up"
  tab.click("Take it back")
  expect ending(tab).is_empty() and score(tab) == "1 flop Par 1"
}

test "the whole fortnight can be played through" {
  set_time_limit(120s)
  tab = open_game()
  for index, night in nights {
    if index > 0 { tab.click("Next night") }
    flop_on(tab, night.solution, at_once: true)
  }

  tab.click("See your fortnight")
  expect tab.texts(css(".total"))
    == ["42 of 42 stars. You've slept through every night. Time to buy a bigger bed."]
}

test "when two wake at once, both are named and only the heavier complains" {
  tab = open_game()
  flop_on(tab, "D1 F2")
  expect ending(tab) == ["You woke Mum and Pip!", "“Do you have any idea what time it is?”"]
  expect goals(tab)[2] == "Mum and Pip woke up"
  tab.click("Hint")
  expect news(tab) == "There's no quick way from here. Undo 2 flops, and ask again."
}
