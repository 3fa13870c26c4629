import test_tabs { BrowserTab, css }
import ./tab { choose_night, flop_on, open_game, square }

with test_tabs

test "the best score is kept, and the page opens at the first night that isn't won" {
  tab = open_game()
  flop_on(tab, "D2")
  tab.click("Restart")
  flop_on(tab, "A5 C3 D2")
  tab.reload()
  expect tab.is_visible("Night 2 of 14")
  tab.click("Nights")
  expect tab.texts(css(".total")) == ["3 of 42 stars."]
  expect tab.name_of(css("#night-1 .stars")) == "3 of 3 stars"
  expect tab.name_of(css("#night-2 .stars")) == "0 of 3 stars"
}

fn saved_scores(tab: BrowserTab) -> Text? { tab.stored(:local, "mattress-scores") }

test "nothing is saved until a night is won, and then only the flops that weren't taken back" {
  tab = open_game()
  choose_night(tab, 2)
  flop_on(tab, "G5 G5", at_once: true)
  expect tab.is_visible("You woke Mum!") and saved_scores(tab) is none
  choose_night(tab, 1)
  flop_on(tab, "A5 C3 A5", at_once: true)
  tab.click("Undo")
  expect saved_scores(tab) is none
  tab.click(square("D2"))
  expect saved_scores(tab) == `{"best":{"Lights out":3}}`
}

test "a better win replaces a saved score, and leaves the others" {
  tab = open_game()
  tab.store(:local, "mattress-scores", `{"best":{"Lights out":9,"Downhill":4}}`)
  tab.reload()
  expect tab.is_visible("Night 3 of 14")
  choose_night(tab, 1)
  tab.click(square("D2"))
  expect saved_scores(tab) == `{"best":{"Lights out":1,"Downhill":4}}`
}

test "two tabs that win different nights both keep their stars" {
  (first, second) = (open_game(), open_game())
  choose_night(second, 2)
  first.click(square("D2"))
  second.click(square("A2"))
  first.click("Nights")
  expect first.texts(css(".total")) == ["6 of 42 stars."]
}

test "saved scores that can't be read don't stop the game" {
  tab = open_game()
  tab.store(:local, "mattress-scores", "not scores")
  tab.reload()
  expect tab.is_visible("Night 1 of 14")
}
