// These play by keyboard, and watch where the focus goes.
import test_tabs { BrowserTab, becomes_true, css, open_tab, wait }
import ./commands { commands }
import ./tab { choose_night, open_game, open_game_in, score, square }

with test_tabs

test "after U on the banner, the square that woke Mum has the focus, and the arrows work" {
  tab = open_game()
  choose_night(tab, 2)
  tab.press_in(square("G5"), "enter")
  wait(6s)
  tab.press("enter")
  expect becomes_true(6s, () => tab.is_focused("Take it back"))
  tab.press("u")
  expect tab.is_focused(square("G5"))
  tab.press("left")
  expect tab.is_focused(square("F5"))
}

test "when Enter on Undo turns it gray, the bed gets the focus" {
  tab = open_game()
  tab.press_in(square("A5"), "enter")
  tab.press_in("Undo", "enter")
  expect tab.is_disabled("Undo") and tab.is_focused(square("A5"))
}

// Undo, Restart, Hint, Wait, the banner's button and the one that opens the calendar.
const controls = [
  ".buttons > :nth-child(1)", ".buttons > :nth-child(2)", ".buttons > :nth-child(3)",
  ".buttons > :nth-child(4)", ".ending button", "button[aria-label=Nights]",
]

// "n tab enter" picks the next night from the calendar.
const key_runs = ["u", "r", "enter", "space", "n escape", "n tab enter", "? enter"]

test "whatever the keys do to a control, it keeps the focus if it can, and the bed gets it if not" {
  set_time_limit(5m)
  tab = open_game_in(320, 480, pixel_ratio: 0.5)
  tab.set_reduced_motion(true)

  // These leave the second night under way, lost and won.
  (name, times) = each(("G5", 1), ("G5", 2), ("A2", 1))
  choose_night(tab, 2)
  for control in controls {
    for keys in key_runs {
      if tab.is_visible("Night 2 of 14") { tab.press("r") } else { choose_night(tab, 2) }
      for _ in 0..times { tab.press_in(square(name), "enter") }
      usable = css("{control}:enabled")
      if tab.count(usable) == 0 { break }
      tab.focus(usable)
      for key in keys.words() { tab.press(key) }
      if tab.count(css("dialog")) > 0 { tab.press("escape") }
      expect tab.is_focused(if tab.count(usable) > 0 { usable } else { square(name) })
    }
  }
}

test "a mouse or a finger doesn't send the focus to the bed, and nor does a later key" {
  tab = open_game()
  tab.set_reduced_motion(true)
  (is_touch, button) = (each(false, true), each("Restart", "Take it back"))
  choose_night(tab, 2)
  for _ in 0..2 { tab.press_in(square("G5"), "enter") }
  if is_touch { tab.tap(button) } else { tab.click(button) }
  tab.press("h")
  wait(1s)
  expect not tab.is_visible("You woke Mum!") and tab.count(css(".squares :focus")) == 0
}

fn hold(tab: BrowserTab, key: Str, repeats: Int) {
  tab.key_down(key)
  for _ in 0..repeats { tab.key_repeat(key) }
  tab.key_up(key)
}

test "holding Enter on Undo doesn't go on to flop on the bed" {
  tab = open_game()
  tab.set_reduced_motion(true)
  tab.press_in(square("A5"), "enter")
  tab.focus("Undo")
  hold(tab, "enter", 3)
  expect tab.is_focused(square("A5")) and score(tab) == "0 flops Par 1"
}

test "holding M switches the sound once" {
  tab = open_game()
  hold(tab, "m", 3)
  expect tab.attribute("Sound", "aria-pressed") == "false"
  tab.press("m")
  expect tab.attribute("Sound", "aria-pressed") == "true"
}

// What shows once a key has been held, three flops into the first night, with Sound in focus.
fn screen_after_holding(key: Str, repeats: Int) -> Text {
  tab = open_tab("/", browser: "{key} {repeats}")
  tab.set_reduced_motion(true)
  for _ in 0..3 { tab.press_in(square("A5"), "enter") }
  tab.focus("Sound")
  hold(tab, key, repeats)
  shown = tab.screen()
  tab.close()
  shown
}

test "holding a key does just what pressing it does, except that U undoes flop after flop" {
  set_time_limit(120s)
  key = each(commands.map(it => Text(it.keys)) + ["enter", "space"])
  (pressed, held) = (screen_after_holding(key, 0), screen_after_holding(key, 1))
  if key == "u" {
    expect pressed.contains("2 flops") and held.contains("1 flop")
  } else {
    expect held == pressed
  }
}
