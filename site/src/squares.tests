import random
import test_tabs { BrowserTab, css, wait }
import ./fortnight { nights }
import ./grid
import ./tab {
  choose_night, heading, news, open_game, open_game_in, painted, score, square, wait_for_bed,
}

with test_tabs

// Whether the orange middle of the target is painted on A5, which has no sag on the first night.
fn is_aimed_at_a5(tab: BrowserTab) -> Bool {
  wait(1s)
  color = painted(tab, 97.0, 563.0)
  (color.r, color.g, color.b) == (255, 138, 92)
}

test "pointing at a square forecasts the flop without making it" {
  tab = open_game()
  expect not is_aimed_at_a5(tab)
  tab.hover(square("A5"))
  expect is_aimed_at_a5(tab) and score(tab) == "0 flops Par 1"
  tab.hover(css("h1"))
  expect not is_aimed_at_a5(tab)
}

test "the keyboard's focus forecasts a flop too" {
  tab = open_game()
  tab.press_in(square("B5"), "left")
  expect is_aimed_at_a5(tab)
}

test "a finger aims with one tap, and flops with a second on the same square" {
  tab = open_game()
  tab.tap(square("B5"))
  tab.tap(square("A5"))
  expect news(tab) == "Tap A5 again to flop there."
  expect is_aimed_at_a5(tab) and score(tab) == "0 flops Par 1"
  tab.tap(square("A5"))
  expect score(tab) == "1 flop Par 1"

  // The next flop there has to be aimed afresh.
  tab.tap(square("A5"))
  expect score(tab) == "1 flop Par 1"
}

test "the square that has the focus when a number is entered takes two taps, or one Enter" {
  tab = open_game_in(390, 800)
  tab.tap("Nights")
  tab.type("Rowdy number", "2")
  tab.press("enter")
  wait_for_bed(tab)
  expect tab.is_focused(square("D3"))
  if each(true, false) {
    tab.tap(square("D3"))
    expect heading(tab) == "Rowdy 2, 0 flops" and news(tab) == "Tap D3 again to flop there."
    tab.tap(square("D3"))
  } else {
    tab.press("enter")
  }

  expect heading(tab) == "Rowdy 2, 1 flop"
}

test "the page stops asking for a second tap once the aim has gone" {
  tab = open_game()
  tab.tap(square("A5"))
  tab.tap("Sound")
  expect not is_aimed_at_a5(tab)
  expect news(tab).starts_with("Pick an empty square to flop on.")
}

test "whatever comes between two taps, the second flops just when the page says that it will" {
  set_time_limit(120s)
  tab = open_game()
  tab.set_reduced_motion(true)
  for step in 0..10 {
    tab.tap(square("A5"))
    match step {
      0 => wait(5s)
      1 => tab.tap(css("h1"))
      2 => tab.tap("Hint")
      3 => tab.tap(square("B5"))
      4 => tab.tap(square("C1"))
      5 => choose_night(tab, 1)
      6 => tab.press("m")
      7 => tab.press("up")
      8 => tab.hover("Wait")
      else => tab.hover(square("G5"))
    }

    is_promised = news(tab) == "Tap A5 again to flop there."
    tab.tap(square("A5"))
    expect (score(tab) == "1 flop Par 1") == is_promised
    tab.press("r")
  }
}

test "in any mix of keys, mouse and finger, only a second tap that the page asked for flops" {
  set_time_limit(120s)
  var dice = random.new(each(1, 2, 3))
  tab = open_game()
  tab.set_reduced_motion(true)

  // The square of the latest tap, unless that was a flop.
  var looked_at: Text? = none
  for _ in 0..24 {
    // Nobody ever lies on these two, and a flop there wakes nobody.
    name = ["A4", "A5"][dice.below(2)]
    match dice.below(8) {
      0 => tab.focus(square(name))
      1 => tab.hover(square(name))
      2 => tab.press(if name == "A4" { "up" } else { "down" })
      3 => tab.press("u")
      4 => tab.press("h")
      5 => tab.click(square(name))
      else => {}
    }

    (before, is_asked) = (score(tab), news(tab) == "Tap {name} again to flop there.")
    expect not is_asked or looked_at == name
    tab.finger_down(square(name), 20.0, 20.0)
    if dice.below(3) == 0 { tab.press("shift") }
    tab.finger_up()
    expect (score(tab) != before) == is_asked
    expect is_asked or news(tab) == "Tap {name} again to flop there."
    looked_at = if is_asked { none } else { name }
    if tab.is_visible(css(".ending")) { tab.press("r") }
  }
}

test "a touch that's interrupted does nothing, and the keyboard still flops at once" {
  tab = open_game()
  tab.finger_down(square("A5"), 20.0, 20.0)
  tab.cancel_touch()
  expect score(tab) == "0 flops Par 1"
  tab.press_in(square("B5"), "enter")
  expect score(tab) == "1 flop Par 1"
}

test "pressing on one square and letting go on another doesn't flop" {
  tab = open_game()
  tab.hover(square("A5"))
  tab.pointer_down()
  tab.point_at(square("C4"), 20.0, 20.0)
  tab.pointer_up()
  expect score(tab) == "0 flops Par 1"
}

test "a click on the edge of a square that's pulled toward Dad is a flop on that square" {
  tab = open_game()
  scale = tab.bounding_box(css(".squares")).width / 800.0
  tab.point_at(css(".squares"), 250.0 * scale, 185.0 * scale)
  tab.pointer_down()
  tab.pointer_up()
  expect tab.is_focused(square("B1")) and score(tab) == "1 flop Par 1"
}

test "on every night, near each edge of a painted square, the only button is that square's" {
  set_time_limit(120s)
  tab = open_game()
  for index, night in nights {
    choose_night(tab, index + 1)
    canvas = tab.bounding_box(css(".picture canvas"))
    buttons = tab.bounding_boxes(css(".squares button"))
    (mattress, scale) = (surface_of(night.bed()), canvas.width / 800.0)
    for i, place in grid.all_squares() {
      for (across, down) in [(0.03, 0.5), (0.97, 0.5), (0.5, 0.03), (0.5, 0.97)] {
        point = mattress.point(F64(place.column) + across, F64(place.row) + down)
        (x, y) = (canvas.x + point.x * scale, canvas.y + point.y * scale)
        under = buttons.filter(it => it.x < x < it.x + it.width and it.y < y < it.y + it.height)
        expect under == [buttons[i]]
      }
    }
  }
}

test "holding Enter down is one flop" {
  tab = open_game()
  tab.focus(square("A5"))
  tab.key_down("enter")
  for _ in 0..4 { tab.key_repeat("enter") }
  tab.key_up("enter")
  expect score(tab) == "1 flop Par 1"
}

test "each tap on a sleeper is refused, and an earlier first tap has to be made again" {
  tab = open_game()
  tab.tap(square("A5"))
  for _ in 0..2 {
    tab.tap(square("C1"))
    expect news(tab) == "That's Dad! Flop onto an empty square."
  }

  tab.tap(square("A5"))
  expect news(tab) == "Tap A5 again to flop there." and score(tab) == "0 flops Par 1"
}
