import test_tabs { BrowserTab, css, open_tab, wait }

with test_tabs

// How bright the canvas is at a point of the picture, from 0 to 765.
fn brightness(tab: BrowserTab, x: F64, y: F64) -> Int {
  scale = tab.bounding_box(css(".stage canvas")).width / 800.0
  color = tab.color_at(css(".stage canvas"), x * scale, y * scale)
  color.r + color.g + color.b
}

test "the mattress is painted darker where it sags more" {
  tab = open_tab("/")
  wait(100ms)

  // On the first night, the sag is 0 at A5, 5 at B5 and 10 at C5.
  expect brightness(tab, 94.0, 561.0) > brightness(tab, 196.0, 563.0)
  expect brightness(tab, 196.0, 563.0) > brightness(tab, 298.0, 566.0)
}
