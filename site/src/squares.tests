import test_tabs { css }
import ./fortnight { nights }
import ./grid
import ./tab { choose_night, goals, open_game, score, square }

with test_tabs

test "a click on the edge of a square that's pulled toward Dad is a flop on that square" {
  tab = open_game()
  scale = tab.bounding_box(css(".squares")).width / 800.0
  tab.point_at(css(".squares"), 250.0 * scale, 185.0 * scale)
  tab.pointer_down()
  tab.pointer_up()
  expect tab.is_focused(square("B1")) and score(tab) == "1 flop Par 1"
}

test "on every night, near each edge of a painted square, the only button is that square's" {
  set_time_limit(120s)
  tab = open_game()
  for index, night in nights {
    choose_night(tab, index + 1)
    canvas = tab.bounding_box(css(".picture canvas"))
    buttons = tab.bounding_boxes(css(".squares button"))
    (mattress, scale) = (surface_of(night.bed()), canvas.width / 800.0)
    for i, place in grid.all_squares() {
      for (across, down) in [(0.03, 0.5), (0.97, 0.5), (0.5, 0.03), (0.5, 0.97)] {
        point = mattress.point(F64(place.column) + across, F64(place.row) + down)
        (x, y) = (canvas.x + point.x * scale, canvas.y + point.y * scale)
        under = buttons.filter(it => it.x < x < it.x + it.width and it.y < y < it.y + it.height)
        expect under == [buttons[i]]
      }
    }
  }
}

test "each square says what's on it" {
  tab = open_game()

  // Dad gives 21, Mum 6 and the dog 8.
  expect tab.name_of(square("C1")) == "C1, sag 35, Dad with 4 bumps left, pillow"

  // Dad gives 7, Mum 6, the dog 8 and Pip 4.
  expect tab.name_of(square("D2")) == "D2, sag 25, your space"
  expect tab.name_of(square("D4")) == "D4, sag 10, blanket"
  expect goals(tab) == ["3 of 7 heads on pillows", "Your space is clear", "Everyone is asleep"]
  expect score(tab) == "0 flops Par 1"
}

test "the arrow keys move over the bed and stop at its edge, and Enter flops" {
  tab = open_game()
  tab.focus(square("D3"))
  for key in ["left", "up", "up", "up", "right", "down"] { tab.press(key) }
  expect tab.is_focused(square("D2"))
  tab.press("enter")
  expect score(tab) == "1 flop Par 1"
}
