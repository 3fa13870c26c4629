// These play with the Wait button and its key.
import test_tabs { BrowserTab, css, wait }
import ./tab {
  choose_night, click_wait, flop_on, goals, heading, news, open_game, play_dealt, score, square,
  squares_in, stars_won,
}

with test_tabs

fn says(tab: BrowserTab, name: Str, text: Str) -> Bool { tab.name_of(square(name)).contains(text) }

test "on night 5, a wait rolls four sleepers, bumps nobody, and is the first flop of a win at par" {
  tab = open_game()
  choose_night(tab, 5)
  click_wait(tab)
  expect news(tab) == "Rolled: Ivy, Otis, Pip and Crumpet." and score(tab) == "1 flop Par 2"
  for (name, text) in [
    ("E1", "Dad with 4"), ("C1", "Mum with 2"), ("B2", "Ivy with 5"), ("B1", "Biscuit with 3"),
    ("D1", "Otis with 3"), ("C3", "Pip with 2"), ("D2", "Crumpet with 3"),
  ] {
    expect says(tab, name, text)
  }

  expect squares_in(tab).filter(it => it.ends_with("blanket")).map(it => Text(it[..2]))
    == ["D1", "E1", "F1", "D2", "E2", "F2"]
  flop_on(tab, "C2")
  expect stars_won(tab) == "3 of 3 stars" and tab.has_text(css(".ending"), "Settled in 2 flops.")
}

test "W wins night 7, and then does nothing" {
  tab = open_game()
  choose_night(tab, 7)
  flop_on(tab, "C3")
  for _ in 0..2 {
    tab.press("w")
    wait(6s)
    expect news(tab) == "Rolled: Biscuit and Crumpet." and score(tab) == "2 flops Par 2"
    expect stars_won(tab) == "3 of 3 stars" and tab.is_disabled("Wait")
  }

  expect squares_in(tab).any(it => it.contains("Crumpet with 1 bump left"))
  expect tab.stored(:local, "mattress-scores") == `{"best":{"Tucked in":2}}`
}

test "a wait in which nobody would roll says so, and isn't counted" {
  tab = open_game()
  choose_night(tab, 3)
  first = squares_in(tab)
  click_wait(tab)
  expect news(tab) == "Rolled: Otis, Pip and Crumpet."
  rolled = squares_in(tab)
  click_wait(tab)
  expect news(tab) == "Nobody would roll."
    and squares_in(tab) == rolled
    and score(tab) == "1 flop Par 2"
  tab.click("Undo")
  expect squares_in(tab) == first and score(tab) == "0 flops Par 2"
}

test "a wait that would be a shortcut says so, and isn't counted" {
  tab = open_game()
  play_dealt(tab, "Calm", 209)
  first = squares_in(tab)
  click_wait(tab)
  expect news(tab) == "Every empty square is beside someone, and a wait here would be a shortcut."
  expect squares_in(tab) == first and heading(tab) == "Calm 209, 0 flops"
}

test "a reload keeps a wait, which can then be undone and made again" {
  tab = open_game()
  choose_night(tab, 12)
  flop_on(tab, "A3 F5")
  click_wait(tab)
  tab.reload()
  expect score(tab) == "3 flops Par 4" and says(tab, "C3", "Pip") and says(tab, "E3", "Crumpet")
  tab.click("Undo")
  expect score(tab) == "2 flops Par 4" and says(tab, "C4", "Pip") and says(tab, "E2", "Crumpet")
  click_wait(tab)
  flop_on(tab, "D2")
  expect stars_won(tab) == "3 of 3 stars"
}

test "holding W waits once, and W rests while Nights is open" {
  tab = open_game()
  tab.click("Nights")
  tab.press("w")
  tab.click("Close")
  expect score(tab) == "0 flops Par 1"
  tab.key_down("w")
  for _ in 0..10 {
    wait(500ms)
    tab.key_repeat("w")
  }

  tab.key_up("w")
  expect score(tab) == "1 flop Par 1" and says(tab, "F2", "Otis") and says(tab, "B2", "Crumpet")
}

test "nobody can wait once Mum has woken, until that's taken back" {
  tab = open_game()
  choose_night(tab, 8)
  flop_on(tab, "B1")
  told = news(tab)
  tab.press("w")
  expect tab.is_disabled("Wait") and score(tab) == "1 flop Par 3" and news(tab) == told
  tab.click("Take it back")
  click_wait(tab)
  expect news(tab) == "Rolled: Mum." and says(tab, "B1", "Mum with 1 bump left")
}

test "while the bed is moving, Wait only hurries it along, even if the night is won" {
  tab = open_game()
  (name, goal) = each(("D2", "7 of 7 heads on pillows"), ("F1", "4 of 7 heads on pillows"))
  tab.click(square(name))
  expect goals(tab)[0] == "3 of 7 heads on pillows"
  if each(false, true) { tab.click("Wait") } else { tab.press("w") }
  expect goals(tab)[0] == goal and score(tab) == "1 flop Par 1"
}

test "a wait on night 13 counts toward the score, so the win is one over par" {
  tab = open_game()
  choose_night(tab, 13)
  flop_on(tab, "B1 B3 C3")
  click_wait(tab)
  expect score(tab) == "4 flops Par 5" and news(tab) == "Rolled: Pip."
  flop_on(tab, "A5 A3")
  expect stars_won(tab) == "2 of 3 stars"
  expect tab.texts(css(".ending p")) == ["Settled in 6 flops. It can be done in 5."]
}
