// These read the canvas back. Each point is in the picture's own 800 by 730 units.
import test_tabs { BrowserTab, css, wait }
import ./bed { Bed }
import ./deal { Deal }
import ./dealer { Dealt }
import ./fortnight { nights }
import ./grid { Direction }
import ./helpers { bed_after }
import ./surface { middle_of, mix, surface_of }
import ./tab {
  choose_night, click_wait, flop_on, news, open_game, open_game_in, painted, play_dealt, score,
  square, stars_won,
}
import ./turn { wait_on }

with test_tabs

// Whether this color is painted anywhere on a short line, which allows for the mattress's sag.
fn has_color(tab: BrowserTab, x: F64, top: Int, bottom: Int, rgb: (Int, Int, Int)) -> Bool {
  for y in top..bottom by 2 {
    color = painted(tab, x, F64(y))
    if (color.r, color.g, color.b) == rgb { return true }
  }

  false
}

const cat_coat = (240, 138, 60)
const roll_arrow = (125, 255, 196)
const warning = (213, 41, 63)
const bounce_arrow = (255, 138, 92)
const blanket_dot = (184, 69, 92)
const ink = (43, 33, 64)
const burst = (255, 243, 107)
const your_ink = (92, 54, 8)
const gold = (255, 211, 122)

// The sheet is blue all over, and the blanket's first and fifth patches are salmon.
fn is_blanketed(tab: BrowserTab, x: F64, y: F64) -> Bool {
  color = painted(tab, x, y)
  color.r > color.b
}

fn brightness(tab: BrowserTab, x: F64, y: F64) -> Int {
  color = painted(tab, x, y)
  color.r + color.g + color.b
}

test "the mattress is painted darker where it sags more" {
  tab = open_game()
  wait(1s)

  // On the first night, the sag is 0 at A5, 5 at B5 and 10 at C5.
  expect brightness(tab, 94.0, 561.0) > brightness(tab, 196.0, 563.0)
  expect brightness(tab, 196.0, 563.0) > brightness(tab, 298.0, 566.0)
}

test "the cat is painted where a flop leaves her" {
  tab = open_game()
  wait(1s)
  expect has_color(tab, 104.0, 270, 300, cat_coat)

  flop_on(tab, "A5")
  expect not has_color(tab, 104.0, 270, 300, cat_coat) and has_color(tab, 210.0, 280, 315, cat_coat)
}

test "the blanket is painted where the rolls drag it" {
  tab = open_game()
  choose_night(tab, 2)
  wait(1s)
  expect is_blanketed(tab, 94.0, 465.0) and not is_blanketed(tab, 94.0, 290.0)

  // There are four rolls up the bed, and the blanket has room for three.
  flop_on(tab, "A2")
  expect not is_blanketed(tab, 94.0, 465.0) and is_blanketed(tab, 196.0, 280.0)
}

test "a forecast draws the cat's roll toward the square that she would go to" {
  tab = open_game()
  tab.hover(square("A5"))
  wait(1s)
  expect has_color(tab, 150.0, 265, 295, roll_arrow)
  tab.hover(square("D2"))
  wait(1s)
  expect not has_color(tab, 150.0, 265, 295, roll_arrow)
    and has_color(tab, 101.0, 215, 240, roll_arrow)
}

// Whether the dotted outline starts here, where four squares meet. Its first dot is at its top
// left.
fn has_dot(tab: BrowserTab, night: Int, column: Int, row: Int) -> Bool {
  at = surface_of(nights[night - 1].bed()).point(F64(column), F64(row))
  color = painted(tab, at.x, at.y)
  (color.r, color.g, color.b) == blanket_dot
}

test "a forecast outlines the blanket where the last roll would leave it" {
  tab = open_game()

  // The three heaviest stay put. Then the dog and Otis each drag it up a row.
  expect not has_dot(tab, 1, 1, 0)
  tab.hover(square("D2"))
  wait(1s)
  expect has_dot(tab, 1, 1, 0)

  // Otis drags it left, and then the cat drags it back.
  tab.hover(square("A5"))
  wait(1s)
  expect not has_dot(tab, 1, 0, 2)

  // Only the cat, who rolls last, moves it here.
  choose_night(tab, 4)
  tab.hover(css("h1"))
  wait(1s)
  expect not has_dot(tab, 4, 1, 1)
  tab.hover(square("D2"))
  wait(1s)
  expect has_dot(tab, 4, 1, 1) and not has_dot(tab, 4, 1, 0)
}

test "a forecast warns of a flop that would wake someone" {
  tab = open_game()
  choose_night(tab, 8)
  tab.hover(square("B3"))
  wait(1s)
  expect has_color(tab, 170.0, 275, 305, warning)
  tab.hover(square("B4"))
  wait(1s)
  expect not has_color(tab, 170.0, 275, 305, warning)
}

test "on a phone, the warning that Pip would wake doesn't hide the number above Dad" {
  tab = open_game_in(390, 640, pixel_ratio: 2.0)
  flop_on(tab, "F2")
  expect has_color(tab, 339.0, 144, 154, ink)
  tab.hover(square("D2"))
  wait(1s)
  expect has_color(tab, 339.0, 144, 154, ink)
}

test "the number above Mum turns red when one more bump would wake her" {
  tab = open_game()
  choose_night(tab, 2)
  wait(1s)
  expect not has_color(tab, 622.0, 505, 540, warning)
  flop_on(tab, "G5")
  expect has_color(tab, 622.0, 505, 540, warning)
}

test "the lights go down when the night is won, and come up again on Undo" {
  tab = open_game()
  wait(1s)
  lit = painted(tab, 94.0, 561.0).g
  flop_on(tab, "D2")
  expect painted(tab, 94.0, 561.0).g < lit - 50
  tab.click("Undo")
  wait(1s)
  expect painted(tab, 94.0, 561.0).g == lit
}

// How wide the dark writing is around a point.
fn ink_width(tab: BrowserTab, x: Int, y: Int) -> Int {
  var inked = List<Int>()
  for column in x - 14..=x + 14 {
    if [-4, 0, 4].any(down => brightness(tab, F64(column), F64(y + down)) < 300) {
      inked.push(column)
    }
  }

  (inked.max() else 0) - (inked.min() else 0)
}

test "a sag of 9 is written with one digit, and a sag of 10 with two" {
  tab = open_game()
  wait(1s)

  // These are the corners of A1 and C5.
  expect 4 < ink_width(tab, 67, 209) < 13
  expect ink_width(tab, 269, 599) >= 14
}

// How much white writing there is inside the number that's centered at a point.
fn white_area(tab: BrowserTab, x: Int, y: Int) -> Int {
  var area = 0
  for row in y - 7..=y + 7 {
    for column in x - 6..=x + 6 {
      if painted(tab, F64(column), F64(row)).g > 190 { area += 1 }
    }
  }

  area
}

test "the number above Mum goes from a 2 to a thinner 1 when she's bumped" {
  set_time_limit(120s)
  tab = open_game()
  choose_night(tab, 2)
  wait(1s)
  two = white_area(tab, 630, 528)
  flop_on(tab, "G5")
  expect 0 < white_area(tab, 630, 528) < two - 3
}

test "a forecast draws the dog's bounce to where he lands, and not to where he then rolls" {
  tab = open_game()
  tab.hover(square("D2"))
  wait(1s)
  expect has_color(tab, 236.0, 275, 305, bounce_arrow)
  expect not has_color(tab, 222.0, 195, 240, bounce_arrow)
}

test "your pillow is the gold one" {
  tab = open_game()
  wait(1s)
  expect has_color(tab, 400.0, 155, 170, gold) and not has_color(tab, 98.0, 140, 170, gold)
}

// Whether a burst shows between the middles of two squares, with an orange arrow into it from the
// first one's side and none from the other's.
fn shows_hit(tab: BrowserTab, bed: Bed, from: Str, to: Str) -> Bool {
  mattress = surface_of(bed)
  (start, end) = (helpers.at(from), helpers.at(to))
  (tail, tip) = (mattress.at(middle_of(start)), mattress.at(middle_of(end)))
  aside = if (end.column - start.column) * (end.row - start.row) < 0 { 17.0 } else { 0.0 }
  var colors = List<(Int, Int, Int)>()
  for step in 8..18 {
    share = F64(step) / 25.0
    color = painted(tab, mix(tail.x, tip.x, share) + aside, mix(tail.y, tip.y, share) + aside)
    colors.push((color.r, color.g, color.b))
  }

  last_of_arrow = colors.find_last_where(it => it == bounce_arrow) else return false
  colors[last_of_arrow..].has(burst)
}

test "on the last night, the forecast for D3 shows that Biscuit hits Mum" {
  tab = open_game_in(each(390, 1280), 800, pixel_ratio: 2.0)
  choose_night(tab, 14)
  tab.hover(square("B3"))
  wait(1s)
  expect not shows_hit(tab, nights[13].bed(), "C2", "B1")
  tab.hover(square("D3"))
  wait(1s)
  expect shows_hit(tab, nights[13].bed(), "C2", "B1")
    and not shows_hit(tab, nights[13].bed(), "B1", "C2")
}

test "a hit is marked in each direction, from where the flight ends" {
  set_time_limit(120s)
  tab = open_game_in(each(390, 1280), 800, pixel_ratio: 2.0)
  for (night, flops, aim, from, to) in [
    (1, "", "D2", "F2", "G2"), (1, "", "F2", "D2", "C2"), (1, "", "C3", "C2", "C1"),
    (2, "B1", "B3", "B4", "B5"), (1, "B1", "A3", "B2", "C1"), (1, "F1", "A1", "B2", "C3"),
    (1, "A1", "G3", "F2", "E1"), (5, "", "E2", "D3", "C4"),
  ] {
    choose_night(tab, night)
    tab.press("r")
    flop_on(tab, flops, at_once: true)
    tab.hover(square(aim))
    wait(400ms)
    expect shows_hit(tab, bed_after(nights[night - 1].bed(), flops), from, to)
  }
}

test "the blanket doesn't dim the word YOU, on your pillow or below it" {
  tab = open_game_in(each(390, 1280), 800, pixel_ratio: 2.0)

  // F1 drags the first night's blanket over D1, and the last night's starts on E2.
  (night, flops, name) = each((1, "F1", "D1"), (14, "", "E2"))
  choose_night(tab, night)
  flop_on(tab, flops, at_once: true)
  bed = bed_after(nights[night - 1].bed(), flops)
  expect bed.blanket.covers(helpers.at(name))
  tab.hover(css("h1"))
  wait(400ms)
  at = surface_of(bed).at(middle_of(helpers.at(name)))
  top = at.y.to_int_clamped(0, 730) - 28
  expect has_color(tab, at.x, top, top + 26, your_ink) and has_color(tab, at.x, top, top + 26, gold)
}

// Whether a green arrow is painted between the middles of two squares.
fn shows_roll(tab: BrowserTab, bed: Bed, from: Str, to: Str) -> Bool {
  mattress = surface_of(bed)
  (tail, tip) = (mattress.at(middle_of(helpers.at(from))), mattress.at(middle_of(helpers.at(to))))
  color = painted(tab, mix(tail.x, tip.x, 0.45), mix(tail.y, tip.y, 0.45))
  (color.r, color.g, color.b) == roll_arrow
}

test "on Restless 11, pointing at Wait forecasts the cat's roll alone, and a hint goes on from it" {
  set_time_limit(120s)
  tab = open_game()
  play_dealt(tab, "Restless", 11)
  flop_on(tab, "E5")
  bed = bed_after(Dealt(Deal { kind: :restless, number: 11 }).layout.bed, "E5")
  expect not shows_roll(tab, bed, "A4", "B4")
  tab.hover("Wait")
  wait(1s)
  var arrows = List<Text>()
  for sleeper in bed.sleepers {
    for next in Direction.all.filter_map(way => sleeper.square.toward(way)) {
      (from, to) = (sleeper.square.name(), next.name())
      if shows_roll(tab, bed, from, to) { arrows.push("{sleeper.who.label} {from} {to}") }
    }
  }

  expect arrows == ["Crumpet A4 B4"] and score(tab) == "1 flop Par 3"
  click_wait(tab)
  tab.click("Hint")
  expect news(tab) == "Flop on the star, at B3. That will do it."
  flop_on(tab, "B3")
  expect stars_won(tab) == "3 of 3 stars"
}

test "Wait's forecast comes with the pointer or the focus, and goes with them" {
  tab = open_game()
  is_focus = each(false, true)
  for (target, is_shown) in [("Wait", true), ("Hint", false)] {
    if is_focus { tab.focus(target) } else { tab.hover(target) }
    wait(1s)
    expect shows_roll(tab, nights[0].bed(), "A2", "B2") == is_shown
  }
}

test "Wait's forecast doesn't linger if the button was disabled while it was pointed at" {
  tab = open_game()
  choose_night(tab, 8)
  tab.hover("Wait")
  wait(1s)
  expect shows_roll(tab, nights[7].bed(), "B2", "B1")
  tab.click(square("B1"))
  if each(false, true) { tab.focus("Wait") } else { tab.hover("Wait") }
  wait(6s)
  tab.click("Take it back")
  wait(1s)
  expect not shows_roll(tab, nights[7].bed(), "B2", "B1")
}

test "a wait that would be refused has no forecast" {
  tab = open_game()
  play_dealt(tab, "Calm", 209)
  turn = wait_on(Dealt(Deal { kind: :calm, number: 209 }).layout.bed) else panic("nobody rolled")
  tab.hover("Wait")
  wait(1s)
  for i, was in turn.before.sleepers {
    expect not shows_roll(
      tab,
      turn.before,
      was.square.name(),
      turn.after().sleepers[i].square.name(),
    )
  }
}
