// These read the canvas back. Each point is in the picture's own 800 by 730 units.
import test_tabs { BrowserTab, wait }
import ./tab { choose_night, flop, open_game, painted, square }

with test_tabs

// Whether this color is painted anywhere on a short line, which allows for the mattress's sag.
fn has_color(tab: BrowserTab, x: F64, top: Int, bottom: Int, rgb: (Int, Int, Int)) -> Bool {
  for y in top..bottom by 2 {
    color = painted(tab, x, F64(y))
    if (color.r, color.g, color.b) == rgb { return true }
  }

  false
}

const cat_coat = (240, 138, 60)
const roll_arrow = (125, 255, 196)
const warning = (213, 41, 63)

// The sheet is blue all over, and the blanket's first and fifth patches are salmon.
fn is_blanketed(tab: BrowserTab, x: F64, y: F64) -> Bool {
  color = painted(tab, x, y)
  color.r > color.b
}

fn brightness(tab: BrowserTab, x: F64, y: F64) -> Int {
  color = painted(tab, x, y)
  color.r + color.g + color.b
}

test "the mattress is painted darker where it sags more" {
  tab = open_game()
  wait(1s)

  // On the first night, the sag is 0 at A5, 5 at B5 and 10 at C5.
  expect brightness(tab, 94.0, 561.0) > brightness(tab, 196.0, 563.0)
  expect brightness(tab, 196.0, 563.0) > brightness(tab, 298.0, 566.0)
}

test "the cat is painted where a flop leaves her" {
  tab = open_game()
  wait(1s)
  expect has_color(tab, 104.0, 270, 300, cat_coat)

  flop(tab, "A5")
  expect not has_color(tab, 104.0, 270, 300, cat_coat) and has_color(tab, 210.0, 280, 315, cat_coat)
}

test "the blanket is painted where the rolls drag it" {
  tab = open_game()
  choose_night(tab, 2)
  wait(1s)
  expect is_blanketed(tab, 94.0, 465.0) and not is_blanketed(tab, 94.0, 270.0)

  // There are four rolls up the bed, and the blanket has room for three.
  flop(tab, "A2")
  expect not is_blanketed(tab, 94.0, 465.0) and is_blanketed(tab, 196.0, 280.0)
}

test "a forecast draws the cat's roll toward the square that she would go to" {
  tab = open_game()
  tab.hover(square("A5"))
  wait(1s)
  expect has_color(tab, 150.0, 265, 295, roll_arrow)
  tab.hover(square("D2"))
  wait(1s)
  expect not has_color(tab, 150.0, 265, 295, roll_arrow)
    and has_color(tab, 101.0, 215, 240, roll_arrow)
}

test "a forecast warns of a flop that would wake someone" {
  tab = open_game()
  choose_night(tab, 8)
  tab.hover(square("B3"))
  wait(1s)
  expect has_color(tab, 160.0, 220, 250, warning)
  tab.hover(square("B4"))
  wait(1s)
  expect not has_color(tab, 160.0, 220, 250, warning)
}

test "the number above Mum turns red when one more bump would wake her" {
  tab = open_game()
  choose_night(tab, 2)
  wait(1s)
  expect not has_color(tab, 622.0, 505, 540, warning)
  flop(tab, "G5")
  expect has_color(tab, 622.0, 505, 540, warning)
}

test "the lights go down when the night is won, and come up again on Undo" {
  tab = open_game()
  wait(1s)
  lit = painted(tab, 94.0, 561.0).g
  flop(tab, "D2")
  expect painted(tab, 94.0, 561.0).g < lit - 50
  tab.click("Undo")
  wait(1s)
  expect painted(tab, 94.0, 561.0).g == lit
}
