// These try the picture in windows of different sizes.
import test_tabs { BrowserTab, TestColor, css, wait }
import ./tab {
  choose_night, flop_on, follow_hints, heading, open_game, open_game_in, painted, play_dealt,
  reload, square, wait_for_bed,
}

with test_tabs

// Whether the headboard and the far end of the footboard are painted in their places.
fn shows_whole_bed(tab: BrowserTab) -> Bool {
  wait(400ms)
  painted(tab, 450.0, 102.0) == TestColor { r: 92, g: 53, b: 38, a: 255 }
    and painted(tab, 730.0, 674.0) == TestColor { r: 138, g: 85, b: 56, a: 255 }
}

test "the whole bed is painted when it's 300 pixels wide, as a new canvas already is" {
  expect shows_whole_bed(open_game_in(732, 640))
}

// Beside the panel, the bed is 432 pixels narrower than the window. A ratio under 1 is a page
// that's zoomed out.
test "the whole bed is painted at each size and zoom, and again after the window changes" {
  set_time_limit(120s)
  (width, ratio) = each((240, 1.25), (400, 0.75), (600, 0.5), (333, 3.0))
  tab = open_game_in(432 + width, 640, pixel_ratio: ratio)
  expect shows_whole_bed(tab)
  tab.resize(360, 740, pixel_ratio: 2.0)
  expect shows_whole_bed(tab)
}

// Phones, tablets and laptops, on both sides of each width and height at which the layout changes.
const windows = [
  (320, 568), (390, 844), (568, 320), (641, 360), (667, 375), (844, 390), (768, 1024), (900, 1200),
  (1024, 600), (1280, 800), (568, 300), (1920, 300), (568, 480), (568, 481), (640, 481), (641, 481),
  (800, 480), (1280, 481), (640, 640), (700, 701), (896, 896),
]

test "in any window, a banner leaves every square showing, and is wholly in sight with its button" {
  set_time_limit(5m)
  tab = open_game()

  // These are a loss, a win, and the last night's win, which has the longest button.
  (night, first_flops, last_flop) =
    each((2, "G5", "G5"), (3, "A3", "E2"), (14, "D1 C5 D2 D3", "D1"))
  choose_night(tab, night)
  flop_on(tab, first_flops, at_once: true)
  for (width, height) in windows {
    tab.resize(width, height)
    tab.press_in(square(last_flop), "enter")
    (banner, button) = (tab.bounding_box(css(".ending")), tab.bounding_box(css(".ending button")))
    expect_banner_in_sight(tab, width, height)
    expect banner.x < button.x and button.x + button.width < banner.x + banner.width <= F64(width)
    tab.press("u")
  }
}

// Every match is wholly in the window, and nothing scrolls sideways.
fn expect_in_sight(tab: BrowserTab, parts: Str, width: Int, height: Int) {
  for box in tab.bounding_boxes(css(parts)) {
    expect 0.0 <= box.x and box.x + box.width <= F64(width)
    expect 0.0 <= box.y and box.y + box.height <= F64(height)
  }

  expect not tab.overflows_horizontally(css("html"))
}

fn expect_night_in_sight(tab: BrowserTab, width: Int, height: Int) {
  expect_in_sight(tab, ".briefing h2, .squares button", width, height)
  expect not tab.bounding_box(css(".picture")).overlaps(tab.bounding_box(css(".briefing")))
}

fn expect_banner_in_sight(tab: BrowserTab, width: Int, height: Int) {
  expect_in_sight(tab, ".ending, .ending button", width, height)
  banner = tab.bounding_box(css(".ending"))
  expect not tab.bounding_boxes(css(".squares button")).any(it => it.overlaps(banner))
}

test "on a phone, each night opens in sight, and so does the banner that ends it" {
  set_time_limit(120s)
  (width, height) = each(
    (844, 340),
    (844, 390),
    (915, 330),
    (740, 300),
    (667, 375),
    (640, 360),
    (568, 320),
    (320, 568),
  )
  tab = open_game_in(width, height, has_touch: true)
  tab.set_reduced_motion(true)
  expect heading(tab) == "Lights out, 0 flops"
  expect_night_in_sight(tab, width, height)
  for _ in 0..2 { tab.tap(square("D2")) }
  expect_banner_in_sight(tab, width, height)
  tab.tap("Next night")
  expect heading(tab) == "Downhill, 0 flops"
  expect_night_in_sight(tab, width, height)

  choose_night(tab, 8)
  for _ in 0..2 { tab.tap(square("B1")) }
  expect tab.is_visible("You woke Mum!")
  expect_banner_in_sight(tab, width, height)
  tab.tap("Take it back")
  expect heading(tab) == "One ear open, 0 flops"
}

fn scroll_to_the_end(tab: BrowserTab) { tab.scroll_by(css(".legend"), 0.0, 2000.0) }

test "in any window, wherever it was scrolled to, a night opens in sight and ends in sight" {
  set_time_limit(5m)
  (width, height) = each(windows)
  tab = open_game_in(width, height, has_touch: true)
  tab.set_reduced_motion(true)

  // This night has one of the longest lessons, and a wait wins it.
  choose_night(tab, 7)
  tab.click(square("C3"))
  scroll_to_the_end(tab)
  tab.reload()
  expect_night_in_sight(tab, width, height)
  scroll_to_the_end(tab)
  tab.press("w")
  expect_banner_in_sight(tab, width, height)
  scroll_to_the_end(tab)
  tab.tap("Next night")
  expect heading(tab) == "One ear open, 0 flops"
  expect_night_in_sight(tab, width, height)

  // A page that opens on a night that's over has to show both.
  tab.click(square("B1"))
  scroll_to_the_end(tab)
  tab.reload()
  expect_night_in_sight(tab, width, height)
  expect_banner_in_sight(tab, width, height)
}

test "on a phone, a dealt night opens in sight once its bed is ready, and ends in sight" {
  set_time_limit(120s)
  (width, height) = each((320, 568), (568, 300))
  tab = open_game_in(width, height, has_touch: true)
  tab.set_reduced_motion(true)
  play_dealt(tab, "Calm", 1)
  follow_hints(tab, 2)
  expect_banner_in_sight(tab, width, height)
  scroll_to_the_end(tab)
  tab.tap("Next night")
  wait_for_bed(tab)
  expect_night_in_sight(tab, width, height)
  play_dealt(tab, "Rowdy", 1)
  tab.click(square("E4"))
  scroll_to_the_end(tab)
  reload(tab)
  expect_night_in_sight(tab, width, height)
  expect_banner_in_sight(tab, width, height)
}

test "the page fits a phone" {
  tab = open_game()
  tab.resize(360, 740)
  expect not tab.overflows_horizontally(css("html"))
  expect tab.bounding_box(square("A5")).width >= 44.0
}
