// These try the picture in windows of different sizes.
import test_tabs { BrowserTab, TestColor, wait }
import ./tab { open_game_in, painted }

with test_tabs

// Whether the headboard and the far end of the footboard are painted in their places.
fn shows_whole_bed(tab: BrowserTab) -> Bool {
  wait(400ms)
  painted(tab, 400.0, 102.0) == TestColor { r: 92, g: 53, b: 38, a: 255 }
    and painted(tab, 730.0, 674.0) == TestColor { r: 138, g: 85, b: 56, a: 255 }
}

test "the whole bed is painted when it's 300 pixels wide, as a new canvas already is" {
  expect shows_whole_bed(open_game_in(732, 412))
}
