import test_tabs { css }
import ./tab { choose_night, open_game_in, score }

with test_tabs

test "all four buttons can be read in one row, and a single tap on Wait is a wait" {
  (width, height) = each((390, 800), (320, 640), (1280, 800))
  tab = open_game_in(width, height, has_touch: true)
  choose_night(tab, 5)
  expect tab.texts(css(".buttons button")) == ["Undo", "Restart", "Hint", "Wait"]
  (panel, buttons) =
    (tab.bounding_box(css(".controls")), tab.bounding_boxes(css(".buttons button")))
  for i, box in buttons {
    expect panel.x < box.x and box.x + box.width < panel.x + panel.width <= F64(width)
    expect box.y == buttons[0].y and not buttons[..i].any(other => other.overlaps(box))
    expect not tab.overflows_horizontally(css(".buttons > :nth-child({i + 1})"))
  }

  tab.tap("Wait")
  expect score(tab) == "1 flop Par 2"
}
