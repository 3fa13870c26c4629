// These choose dealt nights, and play them.
import test_tabs { BrowserTab, css }
import ./helpers { at }
import ./tab {
  ask_for, choose_night, follow_hints, heading, hinted, kind_rows, news, open_game, open_game_in,
  score, square, stars_won, wait_for_bed,
}

with test_tabs

test "Restless 1 is won by the hints, leads to Restless 2, and counts apart from the fortnight" {
  tab = open_game()
  expect kind_rows(tab) == [
    "Calm 1: Par 2 · 0 won · 0 stars",
    "Restless 1: Par 3 · 0 won · 0 stars",
    "Rowdy 1: Par 4 · 0 won · 0 stars",
  ]
  tab.click("Nights")
  tab.click("Play Restless")
  wait_for_bed(tab)
  expect heading(tab) == "Restless 1, 0 flops" and score(tab) == "0 flops Par 3"
  tab.click("Hint")
  expect news(tab).ends_with("You can be in bed in 3 flops.")
  follow_hints(tab, 3)
  expect stars_won(tab) == "3 of 3 stars"
  tab.click("Next night")
  wait_for_bed(tab)
  expect heading(tab) == "Restless 2, 0 flops"
  expect kind_rows(tab) == [
    "Calm 1: Par 2 · 0 won · 0 stars",
    "Restless 2: Par 3 · 1 won · 3 stars",
    "Rowdy 1: Par 4 · 0 won · 0 stars",
  ]
  tab.click("Nights")
  expect tab.texts(css(".total")) == ["0 of 42 stars."]
}

test "anything but a whole number from 1 to 9999 is refused, and typing sets off no shortcut" {
  set_time_limit(120s)
  tab = open_game()
  choose_night(tab, 13)
  tab.click(square("B1"))
  kept = tab.stored(:local, "mattress-night")
  tab.click("Nights")
  for typed in ["0", "10000", "2.5", "", "-1", "1e3", "1 2", "urhmn?", "99999999999999999999"] {
    tab.type("Calm number", typed)
    expect tab.count(css(".refusal")) == 0
    tab.click("Play Calm")
    expect tab.texts(css(".refusal")) == ["Pick a number from 1 to 9999."]
  }

  tab.click("Close")
  expect heading(tab) == "Too much cake, 1 flop" and tab.stored(:local, "mattress-night") == kept
  expect tab.attribute("Sound", "aria-pressed") == "true"
  ask_for(tab, "Calm", " 007 ")
  wait_for_bed(tab)
  expect heading(tab) == "Calm 7, 0 flops"
}

fn tab_to(tab: BrowserTab, target: Str) {
  for _ in 0..30 {
    if not tab.is_focused(target) { tab.press("tab") }
  }

  expect tab.is_focused(target)
}

test "Rowdy 12 can be chosen and won by keyboard alone" {
  set_time_limit(120s)
  tab = open_game()
  tab.set_reduced_motion(true)
  tab_to(tab, "Nights")
  tab.press("enter")
  tab_to(tab, "Rowdy number")
  for key in each("end 2 enter", "end 2 tab space").words() { tab.press(key) }
  wait_for_bed(tab)
  expect heading(tab) == "Rowdy 12, 0 flops"
  var cursor = at("D3")
  for _ in 0..4 {
    tab.press("h")
    goal = at(hinted(tab))
    for _ in cursor.column..goal.column { tab.press("right") }
    for _ in goal.column..cursor.column { tab.press("left") }
    for _ in cursor.row..goal.row { tab.press("down") }
    for _ in goal.row..cursor.row { tab.press("up") }
    tab.press("enter")
    cursor = goal
  }

  expect stars_won(tab) == "3 of 3 stars"
  tab.press("enter")
  wait_for_bed(tab)
  expect heading(tab) == "Rowdy 13, 0 flops" and tab.is_focused(square(cursor.name()))
}

// None of these parts is outside the window's width, cut off, or over another.
fn expect_room_for(tab: BrowserTab, parts: Str, width: Int) {
  boxes = tab.bounding_boxes(css(parts))
  expect not tab.overflows_horizontally(css("html"))
  for i, box in boxes {
    expect 0.0 <= box.x and box.x + box.width <= F64(width)
    expect not boxes[..i].any(other => other.overlaps(box))
  }
}

test "Rowdy 12 can be chosen and won by touch, with room for everything on a phone" {
  set_time_limit(120s)
  width = each(390, 320)
  tab = open_game_in(width, 800)
  tab.set_reduced_motion(true)
  tab.tap("Nights")
  tab.type("Calm number", "0")
  tab.tap("Play Calm")
  expect_room_for(tab, "dialog :is(h2, h3, h4, p, input, button)", width)
  expect not tab.overflows_horizontally(css("dialog"))
  tab.type("Rowdy number", "12")
  tab.tap("Play Rowdy")
  wait_for_bed(tab)
  expect heading(tab) == "Rowdy 12, 0 flops" and tab.count(css(".squares :focus")) == 0
  for _ in 0..4 {
    tab.tap("Hint")
    target = square(hinted(tab))
    for _ in 0..2 { tab.tap(target) }
  }

  expect stars_won(tab) == "3 of 3 stars"
  expect_room_for(
    tab,
    ".briefing h2, .dealt > *, .squares [tabindex='0'], .ending, .controls",
    width,
  )
}

test "the last row's refusal is in sight on a phone" {
  tab = open_game_in(390, 800)
  ask_for(tab, "Rowdy", "0")
  (dialog, refusal) = (tab.bounding_box(css("dialog")), tab.bounding_box(css(".refusal")))
  expect refusal.y + refusal.height <= dialog.y + dialog.height
}

test "holding Enter on a number doesn't go on to flop on the bed" {
  tab = open_game()
  tab.press_in(square("G5"), "n")
  tab.focus("Calm number")
  tab.key_down("enter")
  wait_for_bed(tab)
  for _ in 0..3 { tab.key_repeat("enter") }
  tab.key_up("enter")
  expect tab.is_focused(square("G5")) and not tab.name_of(square("G5")).contains("bump")
  expect heading(tab) == "Calm 1, 0 flops"
}
