import test_tabs { css }
import ./tab { open_game }

with test_tabs

test "the help explains each mark of the forecast" {
  tab = open_game()
  tab.click("How to play")
  expect tab.texts(css(".forecast b")) == [
    "orange arrow", "green arrow", "yellow burst", "faint face", "dotted outline", "−1", "wakes!",
  ]
}

test "the help explains Wait, and lists its key" {
  tab = open_game()
  tab.click("How to play")
  expect tab.has_text(css(".help"), "Wait lets everyone roll with nobody bumped or bounced")
  expect tab.has_text(css(".help dl"), "Wait")
}

test "the help explains dealt nights, with each kind's par" {
  tab = open_game()
  tab.click("How to play")
  expect tab.is_visible(css(".help h3", text: "Dealt nights"))
  expect tab.has_text(css(".help"), "Calm has par 2, Restless par 3 and Rowdy par 4")
}
