// Steps and questions that the page tests share.
import test_tabs { BrowserTab, TestColor, css, open_blank_tab, open_tab, wait }

// Few frames are drawn, so that waiting is quick.
pub fn open_game() -> BrowserTab {
  tab = open_tab("/")
  tab.set_frame_rate(5)
  tab
}

// The window has this size before the page loads.
pub fn open_game_in(width: Int, height: Int, pixel_ratio: F64 = 1.0) -> BrowserTab {
  tab = open_blank_tab()
  tab.resize(width, height, pixel_ratio: pixel_ratio)
  tab.visit("/")
  tab.set_frame_rate(5)
  tab
}

pub fn square(name: Str) -> Text { css("#square-{name}") }

// Flops onto each of the squares, and lets the bed settle after each.
pub fn flop(tab: BrowserTab, names: Str) {
  for name in names.words() {
    tab.click(square(name))
    wait(6s)
  }
}

pub fn choose_night(tab: BrowserTab, number: Int) {
  tab.click("Nights")
  tab.click(css("#night-{number}"))
}

pub fn goals(tab: BrowserTab) -> List<Text> { tab.texts(css(".goals li")) }

pub fn score(tab: BrowserTab) -> Text { tab.texts(css(".score")).join("") }

pub fn news(tab: BrowserTab) -> Text { tab.texts(css(".news")).join("") }

// The canvas's color at a point of the 800-wide picture.
pub fn painted(tab: BrowserTab, x: F64, y: F64) -> TestColor {
  canvas = css(".picture canvas")
  scale = tab.bounding_box(canvas).width / 800.0
  tab.color_at(canvas, x * scale, y * scale)
}
