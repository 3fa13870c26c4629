import test_tabs { css }
import ./tab { open_game, square }

with test_tabs

test "the family is listed in the order that they roll, and pointing at one picks them out" {
  tab = open_game()
  expect tab.texts(css("li .facts")) == [
    "weighs 7, no bounce", "weighs 6, no bounce", "weighs 5, bounces 1", "weighs 4, bounces 1",
    "weighs 3, bounces 1", "weighs 2, bounces 2", "weighs 1, bounces 2",
  ]
  tab.hover(square("C2"))
  expect tab.texts(css(".pointed strong")) == ["Biscuit"]
}
