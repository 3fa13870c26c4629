import json
import random
import test_tabs { BrowserTab, browser_only, css }
import ./bed { Bed }
import ./deal { Deal }
import ./dealer { Dealt }
import ./fortnight { nights }
import ./grid
import ./tab {
  ask_for, choose_night, flop_on, follow_hints, heading, kind_rows, open_game, open_game_in,
  play_dealt, reload, score, square, stars_won,
}
import ./turn { flop_onto, wait_on }
import ./words

with test_tabs

fn expect_bed(tab: BrowserTab, bed: Bed) {
  corner = grid.Square { column: bed.blanket.column, row: bed.blanket.row }
  for place in bed.sleepers.map(it => it.square) + [corner] {
    expect tab.name_of(square(place.name())) == words.describe_square(bed, place)
  }
}

test "only a flop, an undo or starting a night changes the bed, as in a plain stack of beds" {
  set_time_limit(120s)
  (seed, reloads, waits) =
    each((1, false, false), (2, false, false), (3, true, false), (4, true, true))
  var dice = random.new(seed), night = 0, won = Set<Int>()
  var beds: List<Bed> = [nights[night].bed()]
  tab = open_game()
  tab.set_reduced_motion(true)
  for step in 0..40 {
    place = grid.all_squares()[dice.below(35)]

    // Every kind of step comes up in each ten, with flops between them.
    match step % 10 {
      2 => {
        tab.press("h")
        tab.press("m")
        tab.focus(square(place.name()))
      }
      4 | 7 | 8 => {
        tab.press("u")
        if beds.size > 1 { beds.truncate(beds.size - 1) }
      }
      9 if step == 9 => {
        tab.press("r")
        beds.truncate(1)
      }
      9 if step == 19 => {
        night = 1 + dice.below(nights.size - 1)
        choose_night(tab, night + 1)
        beds = [nights[night].bed()]
      }
      1 | 5 | 6 if waits => {
        tab.press("w")
        if wait_on(beds[beds.size - 1]) is some(turn) { beds.push(turn.after()) }
      }
      else => {
        tab.press_in(square(place.name()), "enter")
        if flop_onto(beds[beds.size - 1], place) is some(turn) { beds.push(turn.after()) }
      }
    }

    // A reload changes nothing, unless the night has just been won.
    if reloads {
      tab.reload()
      if beds[beds.size - 1].outcome() == :settled {
        won.add(night)
        night = 0
        while won.has(night) { night += 1 }
        beds = [nights[night].bed()]
      }
    }

    expect tab.is_visible("Night {night + 1} of 14")
    expect_bed(tab, beds[beds.size - 1])
    expect score(tab) == "{(beds.size - 1).with_noun("flop", "flops")} Par {nights[night].par()}"
    expect tab.is_disabled("Undo") == (beds.size == 1)
  }
}

fn night_and_score(tab: BrowserTab) -> Text { tab.texts(css(".eyebrow, .score strong")).join(", ") }

test "a reload keeps the night and its flops, which can still be undone, until it's won" {
  tab = open_game()
  choose_night(tab, 13)
  flop_on(tab, "B1 B3", at_once: true)
  tab.reload()
  expect night_and_score(tab) == "Night 13 of 14, 2 flops"
  expect tab.name_of(square("D5")).contains("Biscuit with 2 bumps left")
  expect tab.name_of(square("D3")).contains("Pip")
  tab.click("Undo")
  tab.reload()
  expect night_and_score(tab) == "Night 13 of 14, 1 flop"
  expect tab.name_of(square("C4")).contains("Biscuit with 3 bumps left")
  flop_on(tab, "B3 C3 A5 A3", at_once: true)
  expect stars_won(tab) == "3 of 3 stars"
  tab.reload()
  expect night_and_score(tab) == "Night 1 of 14, 0 flops"
  tab.click("Nights")
  expect tab.name_of(css("#night-13 .stars")) == "3 of 3 stars"
}

test "a reload keeps a night on which someone has woken" {
  tab = open_game()
  choose_night(tab, 2)
  flop_on(tab, "G5 G5", at_once: true)
  tab.reload()
  expect tab.is_visible("You woke Mum!")
  tab.click("Take it back")
  expect night_and_score(tab) == "Night 2 of 14, 1 flop"
}

fn kept(night: Str, column: Int, row: Int) -> Text {
  json.fill(`{"night":?,"flops":[{"column":?,"row":?}]}`, night, column, row)
}

test "a kept night that can't be read, or that the rules refuse, is dropped and costs no stars" {
  set_time_limit(120s)
  tab = open_game()
  flop_on(tab, "D2", at_once: true)
  choose_night(tab, 13)
  flop_on(tab, "B1", at_once: true)
  expect tab.stored(:local, "mattress-night") == kept("Too much cake", 1, 0)

  // Dad lies on C2, there's no column H, and A2 wins the second night without having been played.
  for text in [
    "nonsense", "\{}", kept("Too much cake", 2, 1), kept("Too much cake", 7, 0),
    kept("No such night", 1, 0), kept("Downhill", 0, 1),
  ] {
    tab.store(:local, "mattress-night", text)
    tab.reload()
    expect night_and_score(tab) == "Night 2 of 14, 0 flops"
    tab.click("Nights")
    expect tab.name_of(css("#night-1 .stars")) == "3 of 3 stars"
  }

  // The next change is kept as usual.
  tab.click(css("#night-5"))
  tab.reload()
  expect night_and_score(tab) == "Night 5 of 14, 0 flops"
  expect tab.stored(:local, "mattress-scores") == `{"best":{"Lights out":1}}`
}

test "with two tabs, each goes on with its own night, and the latest change is kept" {
  set_time_limit(120s)
  (first, second) = (open_game(), open_game())
  choose_night(first, 13)
  flop_on(first, "B1", at_once: true)
  choose_night(second, 4)
  expect reopened() == "Night 4 of 14, 0 flops"
  flop_on(first, "B3", at_once: true)
  expect reopened() == "Night 13 of 14, 2 flops"

  // None of these changes the second tab's game.
  for key in ["u", "r", "h"] { second.press(key) }
  flop_on(second, "A1", at_once: true)
  expect night_and_score(second) == "Night 4 of 14, 0 flops"
  expect reopened() == "Night 13 of 14, 2 flops"

  choose_night(second, 4)
  expect reopened() == "Night 4 of 14, 0 flops"
  first.click("Restart")
  expect reopened() == "Night 13 of 14, 0 flops"
}

// What a new tab opens at.
fn reopened() -> Text {
  tab = open_game()
  shown = night_and_score(tab)
  tab.close()
  shown
}

test "the game goes on when the browser has no room to keep it" {
  tab = open_game()
  tab.set_storage_full(true)
  flop_on(tab, "A5 A5", at_once: true)
  tab.click("Undo")
  expect night_and_score(tab) == "Night 1 of 14, 1 flop"
}

test "a reload keeps a dealt night and its flops, and shows no other night meanwhile" {
  tab = open_game()
  play_dealt(tab, "Restless", 417)
  follow_hints(tab, 1)
  always(() => not tab.is_visible("Lights out"), () => reload(tab))
  expect heading(tab) == "Restless 417, 1 flop"
  tab.click("Undo")
  expect_bed(tab, Dealt(Deal { kind: :restless, number: 417 }).layout.bed)
}

test "a reload while the bed is being made opens the night that was chosen" {
  tab = open_game()
  ask_for(tab, "Rowdy", "12")
  reload(tab)
  expect heading(tab) == "Rowdy 12, 0 flops"
}

test "a reload after a dealt night's win opens the next, and winning again adds nothing" {
  set_time_limit(120s)
  tab = open_game()
  play_dealt(tab, "Calm", 9999)
  follow_hints(tab, 2)
  reload(tab)
  expect heading(tab) == "Calm 1, 0 flops"
  play_dealt(tab, "Calm", 9999)
  expect tab.name_of(css(".briefing .stars")) == "3 of 3 stars"
  follow_hints(tab, 2)
  expect kind_rows(tab)[0] == "Calm 1: Par 2 · 1 won · 3 stars"

  // Taking the win back keeps the night again, and its stars.
  tab.click("Undo")
  reload(tab)
  expect heading(tab) == "Calm 9999, 1 flop"
  play_dealt(tab, "Restless", 9999)
  expect tab.name_of(css(".briefing .stars")) == "0 of 3 stars"
  expect tab.stored(:local, "mattress-scores") == `{"best":{"Calm 9999":2}}`
}

test "a kept dealt night that doesn't exist, or that the rules refuse, is dropped" {
  tab = open_game()
  dad = Dealt(Deal { kind: :calm, number: 5 }).layout.bed.sleepers[0].square
  for text in [kept("Calm 5", dad.column, dad.row), kept("Calm 0", 0, 0), kept("Calm 05", 0, 0)] {
    tab.store(:local, "mattress-night", text)
    reload(tab)
    expect heading(tab) == "Lights out, 0 flops"
  }
}

test "two tabs that are dealt nights at once both keep their stars, and the latest change is kept" {
  set_time_limit(120s)
  (first, second) = (open_game(), open_game())
  ask_for(first, "Calm", "1")
  play_dealt(second, "Restless", 1)
  follow_hints(first, 1)
  follow_hints(second, 3)
  expect heading(first) == "Calm 1, 1 flop"
  follow_hints(first, 1)
  reload(second)
  expect heading(second) == "Calm 2, 0 flops"
  expect kind_rows(second)[..2]
    == ["Calm 2: Par 2 · 1 won · 3 stars", "Restless 2: Par 3 · 1 won · 3 stars"]
}

// This takes minutes, so only `stet test --browser` runs it.
test "the first of 1,001 flops can still be taken back" {
  browser_only()
  set_time_limit(20m)
  tab = open_game_in(320, 480, pixel_ratio: 0.5)
  tab.set_reduced_motion(true)
  tab.focus(square("A5"))
  for _ in 0..1001 { tab.press("enter") }
  expect score(tab) == "1,001 flops Par 1"
  for _ in 0..1001 { tab.press("u") }
  expect score(tab) == "0 flops Par 1"
}
