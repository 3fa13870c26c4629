import test_tabs { css, wait }
import ./tab {
  ask_for, choose_night, flop_on, follow_hints, goals, heading, open_game, play_dealt, score,
}

with test_tabs

test "choosing the night that's being played keeps its flops, and another starts afresh" {
  tab = open_game()
  flop_on(tab, "A5")
  choose_night(tab, 1)
  expect score(tab) == "1 flop Par 1"
  choose_night(tab, 4)
  expect score(tab) == "0 flops Par 2" and goals(tab)[1] == "Otis in your space"
  expect tab.texts(css(".goals .met")) == ["Everyone is asleep"]
}

test "choosing the night on which someone has woken keeps its flops, as a reload does" {
  tab = open_game()
  choose_night(tab, 14)
  flop_on(tab, "D1 C5 D2 C1", at_once: true)
  choose_night(tab, 14)
  expect heading(tab) == "The thunderstorm, 4 flops" and tab.is_visible("You woke Mum!")
  tab.reload()
  expect heading(tab) == "The thunderstorm, 4 flops" and tab.is_visible("You woke Mum!")
  tab.click("Take it back")
  expect heading(tab) == "The thunderstorm, 3 flops"
}

test "choosing the dealt night that's under way goes on with it, and Restart starts it again" {
  tab = open_game()
  play_dealt(tab, "Restless", 417)
  follow_hints(tab, 1)
  play_dealt(tab, "Restless", 417)
  expect heading(tab) == "Restless 417, 1 flop"
  tab.click("Restart")
  expect heading(tab) == "Restless 417, 0 flops"
}

test "choosing the dealt night on which someone has woken keeps its flops, and another doesn't" {
  tab = open_game()
  play_dealt(tab, "Rowdy", 1)
  flop_on(tab, "E4", at_once: true)
  play_dealt(tab, "Rowdy", 1)
  expect heading(tab) == "Rowdy 1, 1 flop" and tab.is_visible("You woke Pip!")
  choose_night(tab, 1)
  expect heading(tab) == "Lights out, 0 flops"
}

test "choosing one of the fourteen that has just been won starts it afresh, and keeps its stars" {
  tab = open_game()
  flop_on(tab, "D2", at_once: true)
  choose_night(tab, 1)
  expect heading(tab) == "Lights out, 0 flops"
  tab.click("Nights")
  expect tab.name_of(css("#night-1 .stars")) == "3 of 3 stars"
}

test "choosing a dealt night that has just been won starts it afresh, with its best stars" {
  tab = open_game()
  play_dealt(tab, "Calm", 1)
  flop_on(tab, "A5 E4")
  ask_for(tab, "Calm", "1")
  expect heading(tab) == "Calm 1, 0 flops"
    and tab.name_of(css(".briefing .stars")) == "3 of 3 stars"
}

test "a night that's chosen while another is being made takes its place" {
  tab = open_game()
  ask_for(tab, "Rowdy", "12")
  is_dealt = each(false, true)
  if is_dealt { ask_for(tab, "Calm", "3") } else { choose_night(tab, 1) }
  wait(1s)
  title = if is_dealt { "Calm 3" } else { "Lights out" }
  expect heading(tab) == "{title}, 0 flops"
  expect tab.stored(:local, "mattress-night") == `{"night":"` + title + `","flops":[]}`
}

test "a night that's chosen while a link's or a reload's is being made takes its place" {
  set_time_limit(120s)
  tab = open_game()
  play_dealt(tab, "Rowdy", 12)
  if each(false, true) { tab.visit("/?night=rowdy-13") } else { tab.reload() }
  expect tab.is_visible("Making the bed…")
  is_dealt = each(false, true)
  if is_dealt { ask_for(tab, "Calm", "3") } else { choose_night(tab, 1) }
  always(() => not tab.has_text(css("main"), "Rowdy"), () => wait(3s))
  expect heading(tab) == "{if is_dealt { "Calm 3" } else { "Lights out" }}, 0 flops"
}
