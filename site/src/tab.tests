// Steps and questions that the page tests share.
import test_tabs { BrowserTab, TestColor, becomes_true, css, open_blank_tab, open_tab, wait }
import ./deal { Kind }
import ./grid

// Few frames are drawn, so that waiting is quick.
pub fn open_game() -> BrowserTab {
  tab = open_tab("/")
  tab.set_frame_rate(5)
  tab
}

// The device is set up before the page loads.
pub fn open_game_in(
  width: Int,
  height: Int,
  pixel_ratio: F64 = 1.0,
  has_touch: Bool = false,
) -> BrowserTab {
  tab = open_blank_tab()
  if has_touch { tab.add_touch_screen() }
  tab.resize(width, height, pixel_ratio: pixel_ratio)
  tab.visit("/")
  tab.set_frame_rate(5)
  tab
}

pub fn square(name: Str) -> Text { css("#square-{name}") }

// Clicks each of the squares, and lets the bed settle after each. `at_once` turns motion off from
// here on, so that there's nothing to wait for.
pub fn flop_on(tab: BrowserTab, names: Str, at_once: Bool = false) {
  if at_once { tab.set_reduced_motion(true) }
  for name in names.words() {
    tab.click(square(name))
    if not at_once { wait(6s) }
  }
}

// Clicks Wait, and lets the bed settle.
pub fn click_wait(tab: BrowserTab) {
  tab.click("Wait")
  wait(6s)
}

pub fn choose_night(tab: BrowserTab, number: Int) {
  tab.click("Nights")
  tab.click(css("#night-{number}"))
}

pub fn goals(tab: BrowserTab) -> List<Text> { tab.texts(css(".goals li")) }

pub fn score(tab: BrowserTab) -> Text { tab.texts(css(".score")).join("") }

pub fn news(tab: BrowserTab) -> Text { tab.texts(css(".news")).join("") }

// As in "2 of 3 stars", on the banner of a night that's won.
pub fn stars_won(tab: BrowserTab) -> Text { tab.name_of(css(".ending .stars")) }

// What each square says, in reading order.
pub fn squares_in(tab: BrowserTab) -> List<Text> {
  grid.all_squares().map(place => tab.name_of(square(place.name())))
}

// The canvas's color at a point of the 800-wide picture.
pub fn painted(tab: BrowserTab, x: F64, y: F64) -> TestColor {
  canvas = css(".picture canvas")
  scale = tab.bounding_box(canvas).width / 800.0
  tab.color_at(canvas, x * scale, y * scale)
}

// Asks for a dealt night, which is still being made when this returns.
pub fn ask_for(tab: BrowserTab, kind: Str, number: Str) {
  tab.click("Nights")
  tab.type("{kind} number", number)
  tab.click("Play {kind}")
}

pub fn wait_for_bed(tab: BrowserTab) {
  expect becomes_true(2s, () => not tab.is_visible("Making the bed…"))
}

pub fn reload(tab: BrowserTab) {
  tab.reload()
  wait_for_bed(tab)
}

pub fn play_dealt(tab: BrowserTab, kind: Str, number: Int) {
  ask_for(tab, kind, "{number}")
  wait_for_bed(tab)
}

// The night's name and its flops, as in "Calm 1, 0 flops".
pub fn heading(tab: BrowserTab) -> Text { tab.texts(css(".briefing h2, .score strong")).join(", ") }

// The square that the latest hint named.
pub fn hinted(tab: BrowserTab) -> Text { Text(news(tab)["Flop on the star, at ".size..][..2]) }

pub fn follow_hints(tab: BrowserTab, flops: Int) {
  tab.set_reduced_motion(true)
  for _ in 0..flops {
    tab.click("Hint")
    tab.click(square(hinted(tab)))
  }
}

// Each kind's row in Nights, with the number that it offers.
pub fn kind_rows(tab: BrowserTab) -> List<Text> {
  tab.click("Nights")
  facts = tab.texts(css(".about p"))
  rows = Kind.all.map(kind => "{kind.label} {tab.value("{kind.label} number")}: {facts[Int(kind)]}")
  tab.click("Close")
  rows
}
