import test_tabs { becomes_true, css, wait }
import ./tab {
  choose_night, flop_on, follow_hints, goals, heading, hinted, open_game, play_dealt, square,
  wait_for_bed,
}

with test_tabs

test "the goals keep time with the picture" {
  tab = open_game()
  tab.click(square("D2"))
  expect goals(tab)[0] == "3 of 7 heads on pillows"
  expect becomes_true(5s, () => goals(tab)[0] == "5 of 7 heads on pillows")
  expect becomes_true(5s, () => goals(tab)[0] == "7 of 7 heads on pillows")
}

test "the goals keep time with a wait's rolls" {
  tab = open_game()
  choose_night(tab, 7)
  flop_on(tab, "C3")
  tab.click("Wait")
  expect goals(tab)[0] == "5 of 7 heads on pillows" and not tab.is_visible(css(".ending"))
  expect becomes_true(2s, () => goals(tab)[0] == "6 of 7 heads on pillows")
  expect becomes_true(2s, () => goals(tab)[0] == "7 of 7 heads on pillows")
}

test "the panel gives a dealt night's best stars, once the winning flop has played" {
  tab = open_game()
  best = css(".briefing .stars")
  play_dealt(tab, "Calm", 9999)
  follow_hints(tab, 1)
  tab.set_reduced_motion(false)
  tab.click("Hint")
  tab.click(square(hinted(tab)))
  expect tab.name_of(best) == "0 of 3 stars"
  wait(6s)
  expect tab.name_of(best) == "3 of 3 stars"
  tab.click("Next night")
  wait_for_bed(tab)
  expect heading(tab) == "Calm 1, 0 flops" and tab.name_of(best) == "0 of 3 stars"
}
