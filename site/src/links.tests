import json
import test_tabs { BrowserTab, css, open_blank_tab, wait }
import ./bookmark { Bookmark }
import ./dealer { Dealt, described }
import ./grid
import ./turn
import ./tab {
  choose_night, follow_hints, heading, news, open_game, play_dealt, reload, square, squares_in,
  wait_for_bed,
}

with test_tabs

fn open_link(tab: BrowserTab, name: Str) {
  tab.visit("/?night={name}")
  wait_for_bed(tab)
}

fn squares_of(deal: Deal) -> List<Text> { described(Dealt(deal).layout.bed) }

test "Rowdy 417 is the same bed in another browser, whatever its date, language and past" {
  set_time_limit(120s)
  fresh = open_game()
  play_dealt(fresh, "Rowdy", 417)
  seen = squares_in(fresh)
  expect seen == squares_of(Deal { kind: :rowdy, number: 417 })
  fresh.close()

  wait(1000h)
  other = open_blank_tab(browser: "other")
  other.set_language("ar-EG")
  other.set_time_zone("Asia/Tokyo")
  other.visit("/")
  other.click(square("D2"))
  play_dealt(other, "Calm", 417)
  play_dealt(other, "Rowdy", 416)
  open_link(other, "rowdy-417")
  expect heading(other) == "Rowdy 417, 0 flops" and squares_in(other) == seen
}

test "a copied link opens its night with the flops that were kept, and acts once" {
  set_time_limit(120s)
  tab = open_game()
  play_dealt(tab, "Restless", 417)
  follow_hints(tab, 1)
  reload(tab)
  expect heading(tab) == "Restless 417, 1 flop"
  tab.click("Copy link")
  expect news(tab) == "Link copied." and tab.count(css("textarea")) == 0
  link = tab.copied() else panic("nothing was copied")
  expect link.starts_with("http") and link.ends_with("/?night=restless-417")
  open_link(tab, "restless-417")
  expect heading(tab) == "Restless 417, 1 flop" and tab.address() == "/"
  tab.click("Undo")
  expect squares_in(tab) == squares_of(Deal { kind: :restless, number: 417 })
  choose_night(tab, 13)
  tab.click(square("B1"))
  reload(tab)
  expect heading(tab) == "Too much cake, 1 flop"
}

test "a link starts afresh if another night was kept, or its own was won, and costs no star" {
  set_time_limit(120s)
  tab = open_game()
  play_dealt(tab, "Calm", 1)
  follow_hints(tab, 1)
  open_link(tab, "calm-2")
  reload(tab)
  expect heading(tab) == "Calm 2, 0 flops"
  follow_hints(tab, 2)
  open_link(tab, "calm-2")
  expect heading(tab) == "Calm 2, 0 flops"
  expect tab.name_of(css(".briefing .stars")) == "3 of 3 stars"
}

test "a link keeps a flop that woke someone, and drops one that the rules refuse" {
  tab = open_game()
  bed = Dealt(Deal { kind: :rowdy, number: 1 }).layout.bed
  waking =
    grid.all_squares().first_where(it => turn.flop_onto(bed, it)?.after().outcome() == :woken)
  (place, flops) =
    each((waking else panic("no flop wakes anyone"), "1 flop"), (bed.sleepers[0].square, "0 flops"))
  tab.store(:local, "mattress-night", json.encode(Bookmark { night: "Rowdy 1", flops: [place] }))
  open_link(tab, "rowdy-1")
  expect heading(tab) == "Rowdy 1, {flops}"
  reload(tab)
  expect heading(tab) == "Rowdy 1, {flops}"
}

test "a link that names no night says so once, and loses nothing" {
  set_time_limit(120s)
  tab = open_game()
  tab.click(square("D2"))
  choose_night(tab, 13)
  tab.click(square("B1"))
  for name in ["restless-0", "calm-10000", "sleepy-3", ""] {
    open_link(tab, name)
    expect news(tab) == "There's no such night." and heading(tab) == "Too much cake, 1 flop"
  }

  tab.reload()
  expect news(tab).starts_with("Pick an empty square")
  tab.click("Nights")
  expect tab.name_of(css("#night-1 .stars")) == "3 of 3 stars"
  tab.click("Play Calm")
  wait_for_bed(tab)
  follow_hints(tab, 1)
  open_link(tab, "%ff")
  expect news(tab) == "There's no such night." and heading(tab) == "Calm 1, 1 flop"
}

data Refusing {}

Refusing is Copier {
  fn write(self, _text: Str) -> Copier.write { :refused }
}

test "a link that the browser won't copy is shown, until the night changes"
    with Copier = Refusing {} {
  tab = open_game()
  play_dealt(tab, "Calm", 8)
  tab.click("Copy link")
  expect news(tab) == "This browser wouldn't copy the link."
  expect tab.value("Copy this link").ends_with("/?night=calm-8")
    and tab.is_focused("Copy this link")
  play_dealt(tab, "Calm", 9)
  expect tab.count(css("textarea")) == 0
}
