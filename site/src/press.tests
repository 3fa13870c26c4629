// test/clicks.py has the triple clicks, and test/pen.py has the pen.
import random
import test_tabs { css, wait }
import ./tab {
  ask_for, choose_night, heading, news, open_game, open_game_in, play_dealt, score, square,
  wait_for_bed,
}

with test_tabs

test "the square that has the focus when a number is entered takes two taps, or one Enter" {
  tab = open_game_in(390, 800)
  tab.tap("Nights")
  tab.type("Rowdy number", "2")
  tab.press("enter")
  wait_for_bed(tab)
  expect tab.is_focused(square("D3"))
  if each(true, false) {
    tab.tap(square("D3"))
    expect heading(tab) == "Rowdy 2, 0 flops" and news(tab) == "Tap D3 again to flop there."
    tab.tap(square("D3"))
  } else {
    tab.press("enter")
  }

  expect heading(tab) == "Rowdy 2, 1 flop"
}

test "whatever comes between two taps, the second flops just when the page says that it will" {
  set_time_limit(120s)
  tab = open_game()
  tab.set_reduced_motion(true)
  for step in 0..10 {
    tab.tap(square("A5"))
    match step {
      0 => wait(5s)
      1 => tab.tap(css("h1"))
      2 => tab.tap("Hint")
      3 => tab.tap(square("B5"))
      4 => tab.tap(square("C1"))
      5 => choose_night(tab, 1)
      6 => tab.press("m")
      7 => tab.press("up")
      8 => tab.hover("Wait")
      else => tab.hover(square("G5"))
    }

    is_promised = news(tab) == "Tap A5 again to flop there."
    tab.tap(square("A5"))
    expect (score(tab) == "1 flop Par 1") == is_promised
    tab.press("r")
  }
}

test "in any mix of keys, mouse and finger, only a second tap that the page asked for flops" {
  set_time_limit(120s)
  var dice = random.new(each(1, 2, 3))
  tab = open_game()
  tab.set_reduced_motion(true)

  // The square of the latest tap, unless that was a flop.
  var looked_at: Text? = none
  for _ in 0..24 {
    // Nobody ever lies on these two, and a flop there wakes nobody.
    name = ["A4", "A5"][dice.below(2)]
    match dice.below(8) {
      0 => tab.focus(square(name))
      1 => tab.hover(square(name))
      2 => tab.press(if name == "A4" { "up" } else { "down" })
      3 => tab.press("u")
      4 => tab.press("h")
      5 => tab.click(square(name))
      else => {}
    }

    (before, is_asked) = (score(tab), news(tab) == "Tap {name} again to flop there.")
    expect not is_asked or looked_at == name
    tab.finger_down(square(name), 20.0, 20.0)
    if dice.below(3) == 0 { tab.press("shift") }
    tab.finger_up()
    expect (score(tab) != before) == is_asked
    expect is_asked or news(tab) == "Tap {name} again to flop there."
    looked_at = if is_asked { none } else { name }
    if tab.is_visible(css(".ending")) { tab.press("r") }
  }
}

test "each tap on a sleeper is refused, and an earlier first tap has to be made again" {
  tab = open_game()
  tab.tap(square("A5"))
  for _ in 0..2 {
    tab.tap(square("C1"))
    expect news(tab) == "That's Dad! Flop onto an empty square."
  }

  tab.tap(square("A5"))
  expect news(tab) == "Tap A5 again to flop there." and score(tab) == "0 flops Par 1"
}

test "a touch that's interrupted does nothing, and the keyboard still flops at once" {
  tab = open_game()
  tab.finger_down(square("A5"), 20.0, 20.0)
  tab.cancel_touch()
  expect score(tab) == "0 flops Par 1"
  tab.press_in(square("B5"), "enter")
  expect score(tab) == "1 flop Par 1"
}

test "pressing on one square and letting go on another doesn't flop" {
  tab = open_game()
  tab.hover(square("A5"))
  tab.pointer_down()
  tab.point_at(square("C4"), 20.0, 20.0)
  tab.pointer_up()
  expect score(tab) == "0 flops Par 1"
}

test "a double click is one flop, even for someone who has turned motion off" {
  tab = open_game()
  tab.set_reduced_motion(each(false, true))
  tab.double_click(square("A5"))
  expect score(tab) == "1 flop Par 1"
}

test "a double click on Wait is one wait, and so is holding Enter on it" {
  tab = open_game()
  tab.set_reduced_motion(each(false, true))
  choose_night(tab, 13)
  tab.double_click("Wait")
  expect score(tab) == "1 flop Par 5"
  tab.press("r")
  tab.focus("Wait")
  tab.key_down("enter")
  for _ in 0..4 { tab.key_repeat("enter") }
  tab.key_up("enter")
  expect score(tab) == "1 flop Par 5"

  // There was a second wait to be made.
  wait(6s)
  tab.press("enter")
  expect score(tab) == "2 flops Par 5"
}

test "holding Enter down is one flop" {
  tab = open_game()
  tab.focus(square("A5"))
  tab.key_down("enter")
  for _ in 0..4 { tab.key_repeat("enter") }
  tab.key_up("enter")
  expect score(tab) == "1 flop Par 1"
}

test "a press that begins while the bed is being made isn't a flop, though it ends afterward" {
  tab = open_game()
  target = square("A5")
  ask_for(tab, "Rowdy", "12")
  how = each("mouse", "finger", "space")
  match how {
    "mouse" => {
      tab.hover(target)
      tab.pointer_down()
      wait_for_bed(tab)
      tab.pointer_up()
    }
    "finger" => {
      tab.finger_down(target, 20.0, 20.0)
      wait_for_bed(tab)
      tab.finger_up()

      // Nor was it the first of two taps.
      tab.tap(target)
    }
    else => {
      tab.focus(target)
      tab.key_down("space")
      wait_for_bed(tab)
      tab.key_up("space")
    }
  }

  expect heading(tab) == "Rowdy 12, 0 flops"
  tab.press_in(target, "enter")
  expect heading(tab) == "Rowdy 12, 1 flop"
}

test "a press on Wait that begins while the bed is being made is no wait, however late it ends" {
  tab = open_game()

  // From one dealt night to another, the button stays where it is.
  play_dealt(tab, "Calm", 1)
  ask_for(tab, "Rowdy", "12")
  expect tab.is_disabled("Wait")

  // A test can't aim at a disabled button by name.
  (row, button) = (tab.bounding_box(css(".buttons")), tab.bounding_box("Wait"))
  (x, y) = (button.x - row.x + 20.0, button.y - row.y + 20.0)
  match each("mouse", "finger", "key") {
    "mouse" => {
      tab.point_at(css(".buttons"), x, y)
      tab.pointer_down()
      wait_for_bed(tab)
      tab.pointer_up()
    }
    "finger" => {
      tab.finger_down(css(".buttons"), x, y)
      wait_for_bed(tab)
      tab.finger_up()
    }
    else => {
      tab.key_down("w")
      wait_for_bed(tab)
      tab.key_repeat("w")
      tab.key_up("w")
    }
  }

  expect heading(tab) == "Rowdy 12, 0 flops" and news(tab).starts_with("Pick an empty square")
  expect tab.bounding_box("Wait") == button
  tab.press_in("Wait", "enter")
  expect heading(tab) == "Rowdy 12, 1 flop"
}

test "a press on a sleeper that ends while the next bed is being made is still refused by name" {
  tab = open_game()
  tab.hover(square("C1"))
  tab.pointer_down()
  tab.press("n")
  tab.press_in("Rowdy number", "enter")
  tab.pointer_up()
  expect tab.is_visible("Making the bed…")
  wait_for_bed(tab)
  expect heading(tab) == "Rowdy 1, 0 flops"
    and news(tab) == "That's Dad! Flop onto an empty square."
}
